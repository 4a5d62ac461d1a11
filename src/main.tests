// These tests run the real main on a simulated machine.
import server/scenarios { CommandResult, run_command }

fn with_tool(scene: fn()) {
  scenarios.run(main, autostart: false, files: [("in.json", `{"a": [1, 2]}`)], scene)
}

fn success(lines: [Str]) -> CommandResult { CommandResult { stdout: lines.join("\n") + "\n" } }

// ---- Options, labels and errors ----

test "a file or standard input is read" with scenarios {
  with_tool(() => {
    expect run_command("in.json") == CommandResult { stdout: "3 entries\na: [1, 2]\n" }
    expect run_command("-", input: "[1, 2]")
      == CommandResult { stdout: "2 entries\n[0] 1\n[1] 2\n" }
    expect run_command("", input: "[1, 2]") == CommandResult { stdout: "2 entries\n[0] 1\n[1] 2\n" }
  })
}

test "each failure has its message and exit code" with scenarios {
  with_tool(() => {
    expect run_command("x")
      == CommandResult { exit_code: 2, stderr: "glance: \"x\": no such file or folder\n" }
    expect run_command("", input: "[1,\n?]")
      == CommandResult { exit_code: 1, stderr: "glance: line 2, column 1: this isn't valid JSON\n" }
  })
}

test "the size is taken from the options, and is 23 by 80 with no terminal" with scenarios {
  with_tool(() => {
    input = "[{List.filled_by(99, index => "\"{index}{"x".repeat(99)}\"").join(",")}]"
    lines = run_command("", input: input).stdout.lines().map(line => line.size)
    expect lines.size == 23 and lines.max() == 80
    expect run_command("in.json --rows 1 --columns 8") == CommandResult { stdout: "a +2 @1\n" }
  })
}

test "a size that can't be used is refused" with scenarios {
  with_tool(() => {
    expect run_command("in.json --rows 0").exit_code == 2
    expect run_command("in.json --columns -1").exit_code == 2
    expect run_command("in.json -c 4") == CommandResult {
      exit_code: 2,
      stderr: "glance: too few columns for a fold's count and label; 7 are enough\n",
    }
  })
}

test "--open shows one fold, and refuses a label that the file doesn't have" with scenarios {
  with_tool(() => {
    expect run_command("in.json --open @1+1")
      == CommandResult { stdout: "1 more entry in a\n[1] 2\n" }
    expect run_command("in.json --open @4")
      == CommandResult { exit_code: 2, stderr: "glance: this file has no fold @4\n" }
    expect run_command("in.json --open a") == CommandResult {
      exit_code: 2,
      stderr: "glance: --open needs a label, such as @12 or @12+3\n",
    }
  })
}

const long_key = "key abcdefghijklmnopqrstuvwxyz0123456789;\n"

test "a cut value's label opens the rest of it" with scenarios {
  with_tool(() => {
    expect run_command("-o @1+12 -r 1 -c 24", input: long_key)
      == success(["ijklmnopqrst [cut @1+24]"])
  })
}

// ---- Formats, line ends and encodings ----

test "blocks are read too, and --format overrides the guess" with scenarios {
  with_tool(() => {
    expect run_command("", input: "a 1;\nb c \{ d 2; e; }")
      == CommandResult { stdout: "4 entries\na 1\nb c \{d 2; e}\n" }
    expect run_command("--format blocks", input: "[a]")
      == CommandResult { stdout: "1 entry\n[a]\n" }
    expect run_command("--format blocks", input: "[1]")
      == CommandResult { stdout: "1 entry\n[1]\n" }
    expect run_command("--format json", input: "a 1;").exit_code == 1
  })
}

test "lines may end with CR alone, and errors count them" with scenarios {
  with_tool(() => {
    expect run_command("-r 10", input: "# c\ra 1;\rb 2;\r")
      == CommandResult { stdout: "2 entries\na 1\nb 2\n" }
    expect run_command("-r 10", input: "a \{\r  b 1;\r}\r}\r")
      == CommandResult { exit_code: 1, stderr: "glance: line 4, column 1: this } closes nothing\n" }
  })
}

test "a here document's lines don't keep the CR of CR LF" with scenarios {
  with_tool(() => {
    expect run_command("-r 10", input: "a = <<E\r\nx\r\ny\r\nE\r\nb = 1\r\n")
      == CommandResult { stdout: "2 entries\na <<E\\nx\\ny\\nE\nb 1\n" }
  })
}

test "UTF-16 is refused, with any format" with scenarios {
  input = "\{\u{0}\"\u{0}a\u{0}\"\u{0}:\u{0}1\u{0}}\u{0}"
  with_tool(() => {
    for options in ["", "--format json", "--format blocks"] {
      expect run_command(options, input: input) == CommandResult {
        exit_code: 1,
        stderr: "glance: this file looks like UTF-16, and should be converted to UTF-8\n",
      }
    }
  })
}

test "Latin-1 values that differ only in an accent aren't exact repeats" with scenarios {
  input =
    List.filled_by(30, n => concat(["u \{ n Ren", [if n == 17 { 0xe8 } else { 0xe9 }], "; }"]))
  with_tool(() => {
    expect run_command("-r 3", input: input.join("\n")).stdout.lines() == [
      "u \{n René} (1 of 30 alike)",
      "u \{n Renè} # n=Renè (unusual)",
      "... 28 more alike [56 hidden @0+2] # exact repeats",
    ]
  })
}

test "Latin-1's control codes are escaped" with scenarios {
  with_tool(() => {
    expect run_command("", input: concat(["a ", [0x9b], "2J"]))
      == CommandResult { stdout: "1 entry\na \\u009b2J\n" }
  })
}

test "JSON names that differ in a lone surrogate aren't exact repeats" with scenarios {
  input = "[" + `{"\ud800":1},`.repeat(28) + `{"\uD800":1},{"\ud801":1}]`
  with_tool(() => {
    expect run_command("-r 5 -c 80", input: input) == success([
      "60 entries (to see a fold: --open @LABEL)",
      `[0] {"\ud800": 1} (1 of 29 alike)`,
      `[29] {"\ud801": 1}`,
      "... 28 more alike [56 hidden @0+2] # exact repeats",
    ])
  })
}

test "JSON's # comments and lone surrogates don't move its lines" with scenarios {
  input = "# Kea\n\{\"a\": 1, # x,\n \"\\ud800\": [2,\n 3],\n \"esc\": \"\\u001b[2J\",}\n"
  with_tool(() => {
    expect run_command("-n -r 5 -c 80", input: input)
      == success(["5 entries", "2 a: 1", `3 "\ud800": [2, 3]`, `5 esc: "\u001b[2J"`])
  })
}

// ---- Here documents and joined lines ----

test "a here document in a call keeps its text, and the entries after it" with scenarios {
  input = """
    u = base64encode(<<EOT
    #!/bin/bash
    start) rm /* ;;
    EOT
    )
    port = 80
    v = trimspace(<<-EOT
      */5 job
      EOT
    )
    """

  with_tool(() => {
    expect run_command("-n -r 10 -c 80", input: input) == success([
      "3 entries",
      `1 u base64encode(<<EOT\n#!/bin/bash\nstart) rm /* ;;\nEOT\n)`,
      "6 port 80",
      `7 v trimspace(<<-EOT\n  */5 job\n  EOT\n)`,
    ])
  })
}

test "hosts whose here documents differ in a # line aren't exact repeats" with scenarios {
  blocks = List.filled_by(30, n => {
    "host \{\nboot = f(<<E\n#!/bin/{if n == 17 { "zsh" } else { "bash" }}\nrun\nE\n)\n}\n"
  })

  with_tool(() => {
    expect run_command("-r 6 -c 100", input: blocks.join("")) == success([
      "60 entries (to see a fold: --open @LABEL)",
      `host {boot f(<<E\n#!/bin/bash\nrun\nE\n)} (1 of 30 alike)`,
      `host {boot f(<<E\n#!/bin/zsh\nrun\nE\n)} # boot=f(<<E\n#!/bin/zsh\nrun\nE\n) (unusual)`,
      "... 28 more alike [56 hidden @0+2] # exact repeats",
    ])
  })
}

test "a file whose only semicolon is in a value is read line by line" with scenarios {
  with_tool(() => {
    expect run_command("-n -r 5 -c 80", input: "a = 1\n  b (c\nd = <<E\n;\nE\n")
      == success(["3 entries", "1 a 1", "2 b (c", `3 d <<E\n;\nE`])
  })
}

test "a backslash that joins lines reads as a space, except in quotes" with scenarios {
  input = "a 1;\n\\\nb 2;\nallow lan \\\n  vpn;\nc x\\\ny;\nd \"p \\\nq\";\n"
  with_tool(() => {
    expect run_command("-n -r 10 -c 80", input: input)
      == success(["5 entries", "1 a 1", "3 b 2", "4 allow lan vpn", "6 c x y", `8 d "p \\nq"`])
    expect run_command("--find 'lan vpn'", input: input)
      == success(["1 match", "4 in @0: allow lan vpn"])
  })
}

test "a host isn't unusual for wrapping a statement" with scenarios {
  input = "host \{ allow lan vpn; }\n".repeat(11) + "host \{ allow lan \\\n  vpn; }\n"
  with_tool(() => {
    expect run_command("-r 3", input: input) == success([
      `host {allow lan vpn} (1 of 12 alike)`,
      "... 11 more alike [22 hidden @0+1] # exact repeats",
    ])
  })
}

// ---- Shapes, and what they're compared with ----

test "a note says where a value's kind differs, and which kind of item is gone" with scenarios {
  input = """
    [\{"id":1,"port":80,"tags":["a",1]},
    \{"id":2,"port":80,"tags":["a",1]},
    \{"id":3,"port":"80","tags":["a",1]},
    \{"id":4,"port":80,"tags":["a"]}]
    """

  with_tool(() => {
    expect run_command("-r 5 -c 80", input: input) == success([
      "23 entries",
      `[0] {id: 1, port: 80, tags: ["a", 1]}`,
      `[1] {id: 2, port: 80, tags: ["a", 1]}`,
      `[2] {id: 3, port: "80", tags: ["a", 1]} # ~port="80"`,
      `[3] {id: 4, port: 80, tags: ["a"]} # -tags[] (number)`,
    ])
  })
}

test "blocks that each have a name to themselves share a usual shape" with scenarios {
  input = """
    web1 \{ port 22; user ops; }
    web2 \{ port 22; user ops; }
    web3 \{ port 22; user ops; root yes; }
    log \{ to a; }
    """

  with_tool(() => {
    expect run_command("-r 5 -c 80", input: input) == success([
      "12 entries",
      `web1 {port 22; user ops}`,
      `web2 {port 22; user ops}`,
      `web3 {port 22; user ops; root yes} # +root=yes`,
      `log {to a}`,
    ])
  })
}

// A `defaults` block and then 30 hosts, each with a port and the settings for its number.
fn hosts_after_defaults(settings: fn(Int) -> Text) -> Text {
  "defaults \{ port 22; user ops; }\n"
    + List.filled_by(30, n => "host h{n} \{ port 22; {settings(n)} }\n").join("")
}

test "a defaults block doesn't change what the hosts are compared with" with scenarios {
  added = hosts_after_defaults(n => match n {
    10 => "user ops; root yes;"
    20 => "user ops; debug on;"
    else => "user ops;"
  })

  removed = hosts_after_defaults(n => if n == 10 { "" } else { "user ops;" })
  with_tool(() => {
    expect run_command("-r 6 -c 80", input: added) == success([
      "95 entries (to see a fold: --open @LABEL)",
      `defaults {port 22; user ops} # name defaults (unusual)`,
      `host h0 {port 22; user ops} (1 of 29 alike)`,
      `host h10 {port 22; user ops; root yes} # +root=yes`,
      `host h20 {port 22; user ops; debug on} # +debug=on`,
      "... 27 more alike [81 hidden @0+4] # host: 27 different",
    ])

    expect run_command("-r 6 -c 80", input: removed).stdout
      .lines()
      .has(`host h10 {port 22} # -user`)
  })
}

// ---- Unusual values ----

test "a statement is compared with those that have its first word" with scenarios {
  blocks = List.filled_by(4, n => "host \{ option name h{n}; option router r{n / 3}; }\n")
  with_tool(() => {
    expect run_command("-r 5 -c 80", input: blocks.join("")) == success([
      "12 entries",
      `host {option name h0; option router r0}`,
      `host {option name h1; option router r0}`,
      `host {option name h2; option router r0}`,
      `host {option name h3; option router r1} # option=router r1 (unusual)`,
    ])
  })
}

test "one host's ten addresses don't hide another's allow all" with scenarios {
  blocks = List.filled_by(100, n => {
    more: Text = match n {
      5 => List.filled_by(10, last => "allow 10.0.0.{last + 1}; ").join("")
      60 => "allow all; "
      else => "allow vpn; ".repeat(n % 2)
    }

    "host h{n} \{ allow lan; {more}}\n"
  })

  with_tool(() => {
    expect run_command("-r 5 -c 80", input: blocks.join("")) == success([
      "260 entries (to see a fold: --open @LABEL)",
      `host h0 {allow lan} (1 of 100 alike)`,
      "host h5 [11 hidden @13] # holds 11 (unusual); allow=10.0.0.1 (unusual); allow...",
      `host h60 {allow lan; allow all} # allow=all (unusual)`,
      "... 97 more alike [243 hidden @0+3] # allow: lan x97, vpn x49; host: 97 diffe...",
    ])
  })
}

test "the only unusual host gets a row, even if it has two rare values" with scenarios {
  blocks = List.filled_by(12, n => {
    more: Text = if n == 8 {
      "allow all; allow guest; "
    } else {
      "allow vpn; allow dmz; ".repeat(n % 2)
    }

    "host h{n} \{ allow lan; {more}}\n"
  })

  with_tool(() => {
    expect run_command("-r 5 -c 100", input: blocks.join("")) == success([
      "38 entries (to see a fold: --open @LABEL)",
      `host h0 {allow lan} (1 of 12 alike)`,
      `host h1 {allow lan; allow vpn; allow dmz}`,
      `host h8 {allow lan; allow all; allow guest} # allow=all (unusual); allow=guest (unusual)`,
      "... 9 more alike [28 hidden @0+3] # allow: lan x9, vpn x5, dmz x5; host: 9 different",
    ])
  })
}

// ---- Lacking a common value ----

// Each rule allows a subnet and the office, but the one at `changed` allows the world in its place.
fn firewall(count: Size, changed: Int, subnet: fn(Int) -> Int) -> Text {
  rules = List.filled_by(count, n => {
    second: Str = if n == changed { "0.0.0.0/0" } else { "192.0.2.0/24" }
    "rule r{n} \{\n  cidr = [\"10.0.{subnet(n)}.0/24\", \"{second}\"]\n}\n"
  })

  rules.join("")
}

test "the one rule that lacks a common item gets a row" with scenarios {
  with_tool(() => {
    expect run_command("-r 3 -c 100", input: firewall(6, 4, n => n)).stdout.lines() == [
      `rule r0 {cidr: ["10.0.0.0/24", "192.0.2.0/24"]} (1 of 6 alike)`,
      `rule r4 {cidr: ["10.0.4.0/24", "0.0.0.0/0"]} # cidr[] lacks "192.0.2.0/24" (unusual)`,
      `... 4 more alike [16 hidden @0+2] # rule: r1, r2, r3, r5; cidr[]: "192.0.2.0/24" x4, 4 others`,
    ]

    expect run_command("-r 6 -c 100", input: firewall(60, 33, n => n)).stdout.lines()[4]
      == `rule r33 {cidr: ["10.0.33.0/24", "0.0.0.0/0"]} # cidr[] lacks "192.0.2.0/24" (unusual)`
  })
}

test "the one server that lacks a common statement gets a row" with scenarios {
  input = """
    server \{ allow 10.0.0.0/24; allow 127.0.0.1; }
    server \{ allow 127.0.0.1; allow 10.0.1.0/24; }
    server \{ allow 10.0.2.0/24; allow 127.0.0.1; }
    server \{ allow all; allow 10.0.3.0/24; }
    server \{ allow 10.0.4.0/24; allow 127.0.0.1; }
    """

  with_tool(() => {
    expect run_command("-r 3 -c 120", input: input).stdout.lines() == [
      `server {allow 10.0.0.0/24; allow 127.0.0.1} (1 of 5 alike)`,
      `server {allow all; allow 10.0.3.0/24} # allow lacks 127.0.0.1 (unusual)`,
      `... 3 more alike [9 hidden @0+2] # allow: 127.0.0.1 x3, 10.0.1.0/24, 10.0.2.0/24, 10.0.4.0/24`,
    ]
  })
}

test "a note that gives the unusual item doesn't add the one that it replaced" with scenarios {
  with_tool(() => {
    expect run_command("-r 3 -c 100", input: firewall(6, 4, _ => 0)).stdout.lines() == [
      `rule r0 {cidr: ["10.0.0.0/24", "192.0.2.0/24"]} (1 of 6 alike)`,
      `rule r4 {cidr: ["10.0.0.0/24", "0.0.0.0/0"]} # cidr[]="0.0.0.0/0" (unusual)`,
      `... 4 more alike [16 hidden @0+2] # rule: r1, r2, r3, r5`,
    ]
  })
}

test "no node of a mesh is unusual for lacking itself" with scenarios {
  input = """
    node a \{ peer b; peer c; peer d; }
    node b \{ peer a; peer c; peer d; }
    node c \{ peer a; peer b; peer d; }
    node d \{ peer a; peer b; peer c; }
    """

  with_tool(() => {
    expect run_command("-r 5 -c 80", input: input).stdout.lines() == [
      "16 entries",
      `node a {peer b; peer c; peer d}`,
      `node b {peer a; peer c; peer d}`,
      `node c {peer a; peer b; peer d}`,
      `node d {peer a; peer b; peer c}`,
    ]
  })
}

test "the one host whose /admin has no auth gets a row" with scenarios {
  blocks = List.filled_by(12, n => {
    auth: Str = if n == 8 { "" } else { "auth on; " }
    """
      host h{n} \{
        location / \{ root a; }
        location /api \{ root a; auth on; }
        location /admin \{ root a; {auth}}
      }
      """
  })

  with_tool(() => {
    expect run_command("-r 5 -c 80", input: blocks.join("\n")) == success([
      "107 entries (to see a fold: --open @LABEL)",
      "host h0 (1 of 12 alike) [8 hidden @1] # location x3",
      "host h1 [8 hidden @10] # location x3",
      "host h8 [7 hidden @73] # location.auth lacks on with location=/admin (unusual)",
      "... 9 more alike [81 hidden @0+3] # host: 9 different",
    ])
  })
}

test "nothing is lacking in a block that only half of the hosts have" with scenarios {
  blocks = List.filled_by(6, n => {
    admin: Str = match n {
      0 | 2 => ` location /admin { root a; auth on; }`
      4 => ` location /admin { root a; }`
      else => ""
    }

    "host h{n} \{ location / \{ root a; } location /api \{ root a; auth on; }{admin} }\n"
  })

  usual = `location / {root a}; location /api {root a; auth on}`
  with_tool(() => {
    expect run_command("-r 7 -c 160", input: blocks.join("")) == success([
      "44 entries",
      "host h0 \{{usual}; location /admin \{root a; auth on}}",
      "host h1 \{{usual}}",
      "host h2 \{{usual}; location /admin \{root a; auth on}}",
      "host h3 \{{usual}}",
      "host h4 \{{usual}; location /admin \{root a}}",
      "host h5 \{{usual}}",
    ])
  })
}

// ---- Searches ----

const sites = """
  # port 8443 is for the shop
  http \{
    server \{
      listen 443;
      server_name a.example;
    }
    server \{
      listen 443;
      listen 80;
      server_name b.example;
    }
    server \{
      listen 443;
      listen 80;
      server_name c.example;
    }
    server \{
      listen 8443;
      server_name Shop.example;
    }
  }
  """

test "--find shows a match with its line and its place" with scenarios {
  with_tool(() => {
    expect run_command("--find shop --rows 10 --columns 80", input: sites)
      == success(["1 match", "19 in @13: server_name Shop.example # http > server"])
  })
}

test "rare matches come first, and a label leads to the rest" with scenarios {
  with_tool(() => {
    expect run_command("--find listen -r 3 -c 80", input: sites) == success([
      "4 in @2: listen 443 # x3; http > server",
      "18 in @13: listen 8443 # http > server",
      "... more matches [4 hidden @0/2]",
    ])

    expect run_command("--find listen --open @0/2 -r 5 -c 80", input: sites) == success([
      "4 more matches",
      "8 in @5: listen 443 # x3; http > server",
      "9 in @5: listen 80 # x2; http > server",
      "13 in @9: listen 443 # x3; http > server",
      "14 in @9: listen 80 # x2; http > server",
    ])
  })
}

test "a JSON file is searched, also inside its matches" with scenarios {
  input = """
    \{
      "db": \{"host": "db1", "port": 5432},
      "jobs": [
        \{"needs": ["cache",
                   "DB"]}
      ],
      "old_db":
        null
    }
    """

  with_tool(() => {
    expect run_command("-f db -r 10 -c 80", input: input.replace("\n", "\r\n")) == success([
      "4 matches",
      `2 in @0: db: {host: "db1", port: 5432}`,
      `2 in @1: host: "db1" # db`,
      `5 in @6: [1] "DB" # jobs > [0] > needs`,
      "7 in @0: old_db: null",
    ])
  })
}

const hosts = """
  host pc1 \{ hardware ethernet 00:16:3e:00:00:01; fixed-address 10.0.0.1; }
  host pc2 \{ hardware ethernet 00:16:3e:00:00:02; fixed-address 10.0.0.2; }
  host pc3 \{ hardware ethernet 00:16:3e:00:00:03; fixed-address 10.0.0.3; }
  host pc4 \{ hardware ethernet 00:16:3e:00:00:04; fixed-address 10.0.0.4; filename "pxelinux.0"; }
  """

test "a match that doesn't fit on its row is folded" with scenarios {
  with_tool(() => {
    expect run_command("--find 'host pc' -r 3 -c 40", input: hosts) == success([
      "1 in @0: host pc1 +2 @1",
      "4 in @0: host pc4 +3 @10",
      "... more matches +2 @0/2",
    ])
  })
}

test "--find with --open searches just what that fold hides" with scenarios {
  with_tool(() => {
    expect run_command("--find 10.0.0. --open @0+2 -r 10 -c 80", input: hosts) == success([
      "2 matches",
      "2 in @4: fixed-address 10.0.0.2 # host pc2",
      "3 in @7: fixed-address 10.0.0.3 # host pc3",
    ])
  })
}

test "a search with no match says so, and exits with 4" with scenarios {
  with_tool(() => {
    expect run_command("--find port -r 3 -c 80", input: sites)
      == CommandResult { exit_code: 4, stdout: "0 matches\n" }
  })
}

test "a search that can't be made prints no rows" with scenarios {
  cases: List<(Str, Str)> = [
    ("--find ''", "--find needs a text to look for"),
    ("--open @0/2", "@0/2 continues a search, so it needs --find"),
    ("--open @0/0", "@0/0 continues a search, so it needs --find"),
    ("-f listen -o @0/6", "@0/6 leaves no matches, since this search has 6"),
    ("-f port -o @0/2", "@0/2 leaves no matches, since this search has 0"),
    ("-f listen -o @16/2", "this file has no fold @16"),
    ("-f listen -c 8", "too few columns for line numbers, counts and labels; 23 are enough"),
  ]

  with_tool(() => {
    for (options, message) in cases {
      expect run_command(options, input: sites)
        == CommandResult { exit_code: 2, stderr: "glance: {message}\n" }
    }

    expect run_command("-f a", input: "a;\n}")
      == CommandResult { exit_code: 1, stderr: "glance: line 2, column 1: this } closes nothing\n" }
  })
}

test "a search is refused if a cut value's label doesn't fit after its line" with scenarios {
  with_tool(() => {
    expect run_command("-f key -r 1 -c 18", input: "\n".repeat(9) + long_key) == CommandResult {
      exit_code: 2,
      stderr: "glance: too few columns for line numbers, counts and labels; 19 are enough\n",
    }
  })
}

// ---- Line numbers ----

const web = """
  # web
  user www;

  http \{
    server \{ listen 80; }
    server \{ listen 80; }
    server \{ listen 80; }
    server \{ listen 80; }
    server \{ listen 80; }
    server \{ listen 80; autoindex on; }
  }
  """

test "--line-numbers puts a margin before the rows" with scenarios {
  with_tool(() => {
    expect run_command("--line-numbers -r 6 -c 80", input: web) == success([
      "15 entries (to see a fold: --open @LABEL)",
      " 2 user www",
      " 4 http",
      ` 5   server {listen 80} (1 of 5 alike)`,
      `10   server {listen 80; autoindex on} # +autoindex=on`,
      "     ... 4 more alike [8 hidden @2+2] # exact repeats",
    ])

    expect run_command("-n -r 5 -c 80", input: "first 1;{"\n".repeat(1000)}last 2;\n")
      == success(["2 entries", "   1 first 1", "1001 last 2"])
  })
}

test "an opened part has the lines and the margin of the whole file" with scenarios {
  with_tool(() => {
    expect run_command("-n -o @2+2 -r 6 -c 80", input: web) == success([
      "8 more entries in http",
      ` 6 server {listen 80}`,
      ` 7 server {listen 80}`,
      ` 8 server {listen 80}`,
      ` 9 server {listen 80}`,
    ])

    expect run_command("-n -o @1 -r 6 -c 80", input: web) == success([" 2 user www"])
  })
}

test "a JSON row has the line of its name, or of its value in a list" with scenarios {
  input = """
    \{
      "name":
        "shop",
      /* two
         lines */
      "ports": [
        80,
        443], "tls": true



    }
    """

  with_tool(() => {
    expect run_command("-n -r 10 -c 80", input: input)
      == success(["5 entries", `2 name: "shop"`, "6 ports: [80, 443]", "8 tls: true"])
    expect run_command("-n -o @2 -r 4 -c 80", input: input) == success(["7 [0] 80", "8 [1] 443"])
  })
}

test "--line-numbers changes nothing in a search, or a file with no entries" with scenarios {
  with_tool(() => {
    expect run_command("-n --find user -r 6 -c 80", input: web)
      == success(["1 match", "2 in @0: user www"])
    expect run_command("-n -r 6 -c 80", input: "# nothing yet\n") == success(["0 entries"])
    expect run_command("-n --format json", input: "\n42") == success(["42"])
  })
}

test "a screen that's too narrow for the margin is told what's enough" with scenarios {
  with_tool(() => {
    expect run_command("in.json -n -r 1 -c 6") == CommandResult {
      exit_code: 2,
      stderr: "glance: too few columns for line numbers, counts and labels; 9 are enough\n",
    }

    expect run_command("in.json -n -r 1 -c 9") == success(["1 a +2 @1"])
  })
}
