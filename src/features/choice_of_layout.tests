// Which layout a line is read in when it fits several.
import server/scenarios { read_file }
import ../main { exited, run_with, translate, with_tool }
import ../passes { rewrite_small, rewritten }
import ../samples { request_format }

test "a line that fits two layouts is translated as its neighbors are" {
  expect rewritten(["a 7", "b ann"]) == ("a 7 -\nb ann -\n", "")
  expect rewritten(["a 7", "b 8"]) == ("a - 7\nb - 8\n", "")
}

test "two fields that swapped places are put back" with scenarios {
  with_tool(() => {
    formats = [
      `LogFormat "%h \"%{User-Agent}i\" \"%{Referer}i\"" swapped`,
      `LogFormat "%h \"%{Referer}i\" \"%{User-Agent}i\"" usual`,
    ]
    swapped = [1, 2, 3].map(n => "192.0.2.{n} \"Mozilla/5.0\" \"https://a.example/{n}\"\n")
    usual = [1, 2, 3, 4, 5, 6].map(n => "192.0.2.{n} \"https://a.example/{n}\" \"Mozilla/5.0\"\n")
    expect translate(formats, swapped.join("") + usual[3..].join("")) == exited(
      0,
      "6 lines translated, 0 rejected, 1 change of layout, 1 unforced, 2 uncertain stretches",
    )
    expect read_file("out/uniform.log") == usual.join("")
  })
}

test "visitors who come from an app keep their referer" with scenarios {
  with_tool(() => {
    formats = [`LogFormat "%h \"%{Host}i\"" host`, `LogFormat "%h \"%{Referer}i\"" referer`]
    other = "::1 \"https://a.example/\"\n".repeat(9)
    lines = other + "::2 \"android-app://com.google.android.gm/\"\n".repeat(5) + other
    expect translate(formats, lines)
      == exited(0, "23 lines translated, 0 rejected, 0 changes of layout, 1 uncertain stretch")
    expect read_file("out/uniform.log") == lines
  })
}

const split_format = `LogFormat "%h \"%m %U %H\"" split`

test "the requests from before a site stopped logging queries are kept" with scenarios {
  with_tool(() => {
    plain = "::1 \"GET /a HTTP/1.1\"\n"
    earlier = (plain.repeat(3) + "::1 \"GET /a?b HTTP/1.1\"\n").repeat(10)
    lines = earlier + plain.repeat(60)
    expect run_with("--to whole", [request_format, split_format], lines) == exited(
      0,
      "100 lines translated, 0 rejected, 1 change of layout, 1 unforced, 2 uncertain stretches",
    )
    expect read_file("out/uniform.log") == earlier + "::1 \"-\"\n".repeat(60)
  })
}

test "a request that could be cut in three is settled by its neighbors" with scenarios {
  with_tool(() => {
    timeout = "::1 \"-\"\n"
    lines = timeout + "::1 \"GET /a HTTP/1.1\"\n".repeat(9) + timeout
    expect translate([split_format, request_format], lines)
      == exited(0, "11 lines translated, 0 rejected, 0 changes of layout")
    expect read_file("out/uniform.log") == lines
  })
}

test "the history counts the lines that fit several layouts" {
  expect rewrite_small(["a 7", "b ann", "c 8"]).history == `
    lines 1-3: user
      lines translated: 3
      lines that also fit another layout: 2
      written as missing: %b

    3 lines translated, 0 rejected, 0 changes of layout

    `
}

test "the history owns up to a guess" {
  expect rewrite_small(["a ann 7", "b -", "c -"]).history.ends_with(`
    guesses, where another history explains the log just as well
      lines 2-3: it has line 3 in user

    3 lines translated, 0 rejected, 1 change of layout, 1 uncertain stretch, 1 guess

    `)
}
