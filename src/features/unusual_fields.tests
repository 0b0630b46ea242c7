// Fields that are read in a way of their own, such as an address before a port or an empty user.
import server/scenarios { read_file }
import ../main { exited, run_with, translate, with_tool }
import ../samples { after_client, common_format, log_of, logged_time, no_port_format, port_format }

test "a field keeps its value in another spelling, and gives none to another field" with scenarios {
  with_tool(() => {
    formats = [`LogFormat "%B %s %{us}T \"%{referer}i\" \"%<r\" %U %>u" old`]
    start = `0 200 1500 "/from" "GET /a HTTP/1.1" /a`
    options = `--to '%b %>s %D "%{Referer}i" "%r" %<U %>U %<s %u %<u'`
    expect run_with(options, formats, "{start} ann\n")
      == exited(0, "1 line translated, 0 rejected, 0 changes of layout")
    expect read_file("out/uniform.log") == "{start} - - ann -\n"
  })
}

test "an IPv6 address before a port isn't a change of layout" with scenarios {
  with_tool(() => {
    lines = log_of(["192.0.2.1:51234"], after_client).repeat(5)
      + log_of(["2001:db8::7:51235"], after_client)
      + log_of(["192.0.2.2:51236"], after_client).repeat(5)
      + log_of(["::1:80", "::ffff:192.0.2.3:51237", "2001:db8:1:2:3:4:5:6:443"], after_client)
    expect translate([no_port_format, port_format], lines)
      == exited(0, "14 lines translated, 0 rejected, 0 changes of layout, 1 uncertain stretch")
    expect read_file("out/uniform.log") == lines
  })
}

test "only a whole IPv6 address is read past its colons" with scenarios {
  with_tool(() => {
    clients = ["2001:db8::7:-", "2001:db8::7", "::1", "1:2:3:80", `2001\x3adb8\x3a\x3a7:80`]
    expect translate([port_format], log_of(clients, after_client))
      == exited(1, "2 lines translated, 3 rejected, 0 changes of layout")
    expect read_file("out/uniform.log") == log_of(["2001:db8::7:-", "2001:db8::7:80"], after_client)
  })
}

test "an empty user is read between tabs and inside quotes" with scenarios {
  with_tool(() => {
    formats = [`LogFormat "%h\t%u\t%t\t%>s" tabs`, `LogFormat "%h \"%u\" %t %>s" quoted`]
    lines = log_of(["192.0.2.1\t\"\"", "192.0.2.1\t"], "\t{logged_time}\t401")
      + log_of([`192.0.2.1 """"`, `192.0.2.1 ""`], " {logged_time} 401")
    expect translate(formats, lines)
      == exited(0, "4 lines translated, 0 rejected, 1 change of layout")
    expect read_file("out/uniform.log") == "192.0.2.1 \"\" {logged_time} 401\n".repeat(4)
  })
}

test "a time's format may have quotes in it" with scenarios {
  with_tool(() => {
    formats = [common_format, `LogFormat "\"%h\",\"%{%F\",\"%T}t\"" csv`]
    row = `"192.0.2.1","2020-10-10","13:55:36"` + "\n"
    expect translate(formats, log_of(["192.0.2.1 - -"]) + row)
      == exited(0, "2 lines translated, 0 rejected, 1 change of layout")
    expect read_file("out/uniform.log") == row + row
  })
}

test "a time whose condition wasn't met is a bare dash" with scenarios {
  with_tool(() => {
    lines = """
      a - - 200
      b John Smith {logged_time} 404
      c ann - 200
      d - [-] 200

      """
    expect translate([`LogFormat "%h %u %!200t %>s" errors`], lines)
      == exited(1, "3 lines translated, 1 rejected, 0 changes of layout")
    expect read_file("out/uniform.log") == """
      a - - 200
      b John\\x20Smith {logged_time} 404
      c ann - 200

      """
  })
}

test "a time only has brackets around it if it has no format and no condition" with scenarios {
  with_tool(() => {
    formats = [`LogFormat "%h %{%d/%b/%Y:%T %z}t %{end:}t" both`]
    bare = logged_time.trim_chars(ascii_set("[]"))
    lines = """
      a {bare} {logged_time}
      b - [-]
      c {logged_time} {logged_time}
      d - -

      """
    expect run_with(`--to '%{%d/%b/%Y:%T %z}t|%!200{end:}t|%h'`, formats, lines)
      == exited(1, "2 lines translated, 2 rejected, 0 changes of layout")
    expect read_file("out/uniform.log") == "{bare}|{logged_time}|a\n-|-|b\n"
  })
}

test "a layout with a control character can be declared" with scenarios {
  with_tool(() => {
    formats = [
      "LogFormat \"%h\u{1}%\{User-Agent}i\u{1}%>s\" hive",
      "LogFormat \"%h\u{1f}%>s\" unit",
    ]
    first = "a\u{1}curl/8 x\\x01y\u{1}200\n"
    expect run_with("--to hive", formats, first + "b\u{1f}404\n")
      == exited(0, "2 lines translated, 0 rejected, 1 change of layout")
    expect read_file("out/uniform.log") == first + "b\u{1}-\u{1}404\n"
  })
}
