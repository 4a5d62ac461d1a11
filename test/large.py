#!/usr/bin/env python3
"""Runs the built program on files of real size, on the deepest ones, and on a real terminal."""
import fcntl
import json
import os
import pty
import re
import struct
import subprocess
import termios

PROGRAM = os.environ["PROGRAM"]


def save(name, text, encoding="utf-8", newline="\n"):
    with open(name, "w", encoding=encoding, newline=newline) as file:
        file.write(text)


def overview(name, rows, columns, label="@0", find=None, line_numbers=False):
    command = [PROGRAM, name, "--rows", str(rows), "--columns", str(columns), "--open", label]
    command += ["--find", find] if find else []
    command += ["--line-numbers"] if line_numbers else []
    output = subprocess.run(command, check=True, stdout=subprocess.PIPE, text=True, timeout=60).stdout
    lines = output.splitlines()
    assert 0 < len(lines) <= rows and max(map(len, lines)) <= columns, output
    return output


def count_entries(value):
    children = value.values() if isinstance(value, dict) else value if isinstance(value, list) else []
    return sum(1 + count_entries(child) for child in children)


def services(count):
    items = [
        {"name": f"svc-{n}", "port": 8080, "tls": {"on": True, "cert": f"/etc/ssl/services/{n}.pem"},
         "zone": "abc"[n % 3], "tags": ["web", "prod"]}
        for n in range(count)
    ]
    items[77]["tls"]["on"] = False
    items[412]["debug"] = True
    items[800]["port"] = "8080"
    return {"version": 3, "services": items}


def test_json(count):
    settings = services(count)
    save("big.json", json.dumps(settings, indent=1))
    output = overview("big.json", 24, 80)
    assert output.startswith(f"{count_entries(settings):,} entries"), output
    for remark in ["tls.on=false (unusual)", "+debug=true", '~port="8080"']:
        assert remark in output, output

    shown = {int(index) for index in re.findall(r"^  \[(\d+)\]", output, re.M)}
    rest = [item for index, item in enumerate(settings["services"]) if index not in shown]
    siblings, hidden, label = re.search(r"^  \.\.\. (\d+) more alike \[(\d+) hidden (\S+)\]", output, re.M).groups()
    assert (int(siblings), int(hidden)) == (len(rest), count_entries(rest)), output
    assert overview("big.json", 10, 70, label).startswith(f"{int(hidden):,} more entries in services")


def test_blocks():
    servers = [
        f"server {{\n listen {8443 if n == 700 else 443} ssl;\n server_name site{n}.example.com;\n"
        f" location / {{\n  proxy_pass http://app;\n  {'autoindex on;' if n == 1234 else ''}\n }}\n}}\n"
        for n in range(2500)
    ]
    save("big.conf", "http {\n" + "".join(servers) + "}\n")
    output = overview("big.conf", 12, 80)
    assert output.startswith("12,502 entries"), output
    assert "listen=8443 ssl (unusual)" in output and "+location.autoindex=on" in output, output


def test_firewall():
    text = "# rules\n" + "".join(
        f'rule r{n} {{\n  from = ["net{n}", "{"all" if n == 33_333 else "café"}"]\n}}\n'
        for n in range(100_000)
    )
    save("rules.tf", text)
    output = overview("rules.tf", 6, 100)
    assert 'rule r33333 {from: ["net33333", "all"]} # from[] lacks "café" (unusual)' in output, output
    for newline in ["\r\n", "\r"]:
        save("rules.tf", text, "latin-1", newline)
        assert overview("rules.tf", 6, 100) == output


def test_unusual_hosts():
    rare = {5: "".join(f"allow ip{k};" for k in range(20_000)), 60: "allow all;"}

    def host(n):
        allow = rare.get(n, "allow vpn;" * (n % 2))
        space = " \\\n    " if n == 3 else " "
        return (
            f"host h{n} {{\n  allow lan{space}dmz; {allow} {'root yes;' * (n == 10)}\n"
            f"  boot = f(<<E\n#!/bin/{'zsh' if n == 17 else 'sh'}\nrm /*\nE\n)\n"
            "  at / { to a; }\n  at /api { to a; auth on; }\n"
            f"  at /admin {{ to a; {'auth on;' * (n != 88_888)} }}\n}}\n"
        )

    save("hosts.conf", host(0).replace("host h0", "defaults") + "".join(map(host, range(100_000))))
    output = overview("hosts.conf", 24, 200)
    for n, remark in [(10, "+root=yes"), (17, "zsh"), (60, "allow=all (unusual)"),
                      (88_888, "at.auth lacks on with at=/admin (unusual)")]:
        assert re.search(rf"^host h{n} .*# .*{re.escape(remark)}", output, re.M), output
    assert overview("hosts.conf", 5, 80, find="lan dmz").startswith("100,001 matches")

    save("names.json", "[" + '{"\\ud800":1},' * 100_000 + '{"\\ud801":1}]')
    assert '[100000] {"\\ud801": 1}' in overview("names.json", 5, 80)


def test_deepest():
    chain = '{"a":' * 9999 + "1" + "}" * 9999
    save("deep.json", f"[{chain}, {chain}, {chain.replace('1', '2')}]")
    assert overview("deep.json", 24, 80).startswith("30,000 entries")
    assert overview("deep.json", 24, 80, "@9990").startswith("10 entries in ...")
    save("deep.conf", "a {" * 9999 + "}" * 9999)
    assert overview("deep.conf", 24, 80).startswith("9,999 entries")


def test_search():
    count = 1_000_000
    save("allow.conf", "acl {\n" + "".join(f"allow h{n};\n" for n in range(count)) + "allow_all;\n}\n")
    assert overview("allow.conf", 5, 80, find="ALLOW").splitlines() == [
        "1,000,001 matches",
        "2 in @1: allow h0 # acl",
        "3 in @1: allow h1 # acl",
        "1000002 in @1: allow_all # acl",
        "... more matches [999998 hidden @0/3]",
    ]
    assert overview("allow.conf", 2, 80, "@1+2/999998", "allow") == "1000001 in @1: allow h999999 # acl\n"

    # Each row has another parent, and a tall screen mustn't look for them one at a time.
    save("hosts.json", "[\n" + ",\n".join(['{"on": true}'] * count) + "]")
    rows = [f"{n + 2} in @{2 * n + 1}: on: true # x{count}; [{n}]" for n in range(count)]
    assert overview("hosts.json", count + 1, 80, find="on").splitlines() == ["1,000,000 matches"] + rows

    save("deep.conf", "a {\n" * 9999 + "}" * 9999)
    last = overview("deep.conf", 10_000, 42, find="a").splitlines()[-1]
    assert last == "9999 in @9998: a {} # x9999; a > a > a ...", last


def test_line_numbers():
    count = 1_000_000
    save("allow.conf", "acl {\n" + "allow all;\n" * count + "deny all;\n}\n", newline="\r\n")
    assert overview("allow.conf", 5, 80, line_numbers=True).splitlines() == [
        "1,000,002 entries (to see a fold: --open @LABEL)",
        "      1 acl",
        "      2   allow all (1 of 1000000 alike)",
        "1000002   deny all",
        "          ... 999999 more alike [999999 hidden @1+2] # exact repeats; allow: ...",
    ]

    save("ports.json", json.dumps(list(range(count)), indent=1))
    rows = [f"{n + 2:7} [{n}] {n}" for n in range(count)]
    assert overview("ports.json", count + 1, 80, line_numbers=True).splitlines()[1:] == rows

    save("deep.conf", "a {\n" * 9999 + "}" * 9999)
    assert overview("deep.conf", 1, 80, "@9998", line_numbers=True) == "9999 a {}\n"


def test_terminal():
    save("services.json", json.dumps(services(1_500), indent=1))
    reader, terminal = pty.openpty()
    fcntl.ioctl(terminal, termios.TIOCSWINSZ, struct.pack("HHHH", 10, 50, 0, 0))
    subprocess.run([PROGRAM, "services.json"], check=True, stdout=terminal, timeout=60)
    expected = overview("services.json", 9, 50).replace("\n", "\r\n").encode()
    os.close(terminal)
    printed = b""
    while len(printed) < len(expected):
        printed += os.read(reader, 4096)
    assert printed == expected, printed


test_json(100_000)
test_json(1_500)  # This is the spec's twenty thousand lines.
test_blocks()
test_firewall()
test_unusual_hosts()
test_deepest()
test_search()
test_line_numbers()
test_terminal()
