# A made-up web server, for trying the overview.
user www-data;
http {
  gzip on;
  server { listen 443; server_name site0.example.com; root /srv/site0; location / { expires 7d; } }
  server { listen 443; server_name site1.example.com; root /srv/site1; location / { expires 1d; } }
  server { listen 443; server_name site2.example.com; root /srv/site2; location / { expires 7d; } }
  server { listen 443; server_name site3.example.com; root /srv/site3; location / { expires 1d; } }
  server { listen 443; server_name site4.example.com; root /srv/site4; location / { expires 7d; } }
  server { listen 443; server_name site5.example.com; root /srv/site5; location / { expires 1d; } }
  server { listen 443; server_name site6.example.com; root /srv/site6; location / { expires 7d; } }
  server { listen 443; server_name site7.example.com; root /srv/site7; location / { expires 1d; } }
  server { listen 443; server_name site8.example.com; root /srv/site8; location / { expires 7d; } }
  server { listen 443; server_name site9.example.com; root /srv/site9; location / { expires 1d; } }
  server { listen 443; server_name site10.example.com; root /srv/site10; location / { expires 7d; } }
  server { listen 443; server_name site11.example.com; root /srv/site11; location / { expires 1d; } }
  server { listen 443; server_name site12.example.com; root /srv/site12; location / { expires 7d; } }
  server { listen 443; server_name site13.example.com; root /srv/site13; location / { expires 1d; } }
  server { listen 443; server_name site14.example.com; root /srv/site14; location / { expires 7d; } }
  server { listen 443; server_name site15.example.com; root /srv/site15; location / { expires 1d; } }
  server { listen 443; server_name site16.example.com; root /srv/site16; location / { expires 7d; } }
  server { listen 8443; server_name site17.example.com; root /srv/site17; location / { expires 1d; } }
  server { listen 443; server_name site18.example.com; root /srv/site18; location / { expires 7d; } }
  server { listen 443; server_name site19.example.com; root /srv/site19; location / { expires 1d; } }
  server { listen 443; server_name site20.example.com; root /srv/site20; location / { expires 7d; } }
  server { listen 443; server_name site21.example.com; root /srv/site21; location / { expires 1d; } }
  server { listen 443; server_name site22.example.com; root /srv/site22; location / { expires 7d; } }
  server { listen 443; server_name site23.example.com; root /srv/site23; location / { expires 1d; } }
  server { listen 443; server_name site24.example.com; root /srv/site24; location / { expires 7d; } }
  server { listen 443; server_name site25.example.com; root /srv/site25; location / { expires 1d; } }
  server { listen 443; server_name site26.example.com; root /srv/site26; location / { expires 7d; } }
  server { listen 443; server_name site27.example.com; root /srv/site27; location / { expires 1d; } }
  server { listen 443; server_name site28.example.com; root /srv/site28; location / { expires 7d; } }
  server { listen 443; server_name site29.example.com; root /srv/site29; location / { expires 1d; } }
  server { listen 443; server_name site30.example.com; root /srv/site30; location / { expires 7d; } }
  server { listen 443; server_name site31.example.com; root /srv/site31; autoindex on; location / { expires 1d; } }
  server { listen 443; server_name site32.example.com; root /srv/site32; location / { expires 7d; } }
  server { listen 443; server_name site33.example.com; root /srv/site33; location / { expires 1d; } }
  server { listen 443; server_name site34.example.com; root /srv/site34; location / { expires 7d; } }
  server { listen 443; server_name site35.example.com; root /srv/site35; location / { expires 1d; } }
  server { listen 443; server_name site36.example.com; root /srv/site36; location / { expires 7d; } }
  server { listen 443; server_name site37.example.com; root /srv/site37; location / { expires 1d; } }
  server { listen 443; server_name site38.example.com; root /srv/site38; location / { expires 7d; } }
  server { listen 443; server_name site39.example.com; root /srv/site39; location / { expires 1d; } }
}
