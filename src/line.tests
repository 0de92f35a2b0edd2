fn portion_in(text: Str) -> Text {
  var line = Line(1, text) catch e { return e.message }
  portion = line.portion("a number") catch e { return e.message }
  line.finish() catch e { return e.message }
  "{portion}"
}

test portion_in {
  "160"                      => "160"
  " 6/32  # of the whole"    => "3/16"
  "158.75"                   => "635/4"
  ".125"                     => "1/8"
  "12.5%"                    => "1/8"
  "26 2/3"                   => "80/3"
  "33 1/3 %"                 => "1/3"
  "0.0000000000000000000002" => "1/5000000000000000000000"
  "1/0"                      => "expected a number, but found `1/0`"
  "-1/2"                     => "expected a number, but found `-1/2`"
  "1/2/3"                    => "expected a number, but found `1/2/3`"
  "1.5/2"                    => "expected a number, but found `1.5/2`"
  "."                        => "expected a number, but found `.`"
  "1/2 1/3"                  => "expected the end of the line, but found `1/3`"
  "1,280"                    => "expected the end of the line, but found `,`"
  "# 1/2"                    => "expected a number, but the line ends"
}

fn names_in(text: Str) -> Text {
  var line = Line(1, text) catch e { return e.message }
  names = line.names("a name", Line.name) catch e { return e.message }
  line.finish() catch e { return e.message }
  names.join("|")
}

test names_in {
  "Ada"                        => "Ada"
  "Ada, Ben AND Zoë"           => "Ada|Ben|Zoë"
  "Ada,Ben, and Andy"          => "Ada|Ben|Andy"
  `"Ada, Jr." and "#2 and Co"` => "Ada, Jr.|#2 and Co"
  "“Ada Lou” # her heirs"      => "Ada Lou"
  "Ada Lou"                    => "expected the end of the line, but found `Lou`"
  "Ada, 1/2"                   => "expected a name, but found `1/2`"
  "Ada,, Ben"                  => "expected a name, but found `,`"
  "Ada and"                    => "expected a name, but the line ends"
  `"Ada`                       => "a closing quote is missing"
  `"Robert “Bob” Hart"`        => "a quote is missing or doesn't match"
  `"Robert 'Bob' Hart"`        => "Robert 'Bob' Hart"
  "Ada,”Ben”"                  => "expected a name, but found `”`"
  `" "`                        => "a name can't be blank"
  "Ada, \u{200b}"              => "a name can't be blank"
  "Ada\u{200e}"                => "a name can't have a control character in it"
  "Ada\u{1b}[2J"               => "a name can't have a control character in it"
}

test "a curly quote that's missing or turned around is a mistake" {
  var line = Line(1, each("“Ada Lou and “Ben Lou”", "“Ada; 1/2 of share to “Ben”", "Ada,”Ben”"))
  expect line.names("a name", Line.name) fails Mistake { .. }
}

// One of the four marks is left out, unless `missing` is 4.
test "however two names are quoted, they're read as those two or refused" {
  mark = ["\"", "“", "”"]
  var marks = [mark[each(0..3)], mark[each(0..3)], mark[each(0..3)], mark[each(0..3)]]
  missing = each(0..=4)
  if missing < 4 { marks[missing] = "" }
  first = each("Ada", "Ada Lou")
  text = "{marks[0]}{first}{marks[1]} and {marks[2]}Ben{marks[3]}"
  var line = Line(1, text)
  names = line.names("a name", Line.name) catch _ { [] }
  if line.is_done() and not names.is_empty() {
    expect names == [first, "Ben"]
  } else {
    expect [marks[0] + marks[1], marks[2] + marks[3]].any(pair => pair is not "\"\"" | "“”")
  }
}

test "any text is read or refused, without a panic" (text: Text) {
  expect not names_in(text).is_empty() and not portion_in(text).is_empty()
}
