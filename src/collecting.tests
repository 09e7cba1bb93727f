import ./parser

fn collectors(source: Str) -> Text {
  parsed = parser.parse("record Node\n{source}")
  found = Collecting.of(parsed)
  var names = List<Text>()
  for id, function in parsed.functions {
    if found.function_might(FunctionId(id)) { names.push(function.name) }
  }

  names.join(" ")
}

test "a poll, an allocation and outside code might collect" {
  expect collectors("func a\npoll\nend\nfunc b\n@x = new Node\nend\nextern c") == "a b c"
  expect collectors("func a\n@x = new Node nocollect\ncall b\nend\nextern b nocollect") == ""
}

test "a function might collect if one that it calls might, however deep, and through recursion" {
  cycle = "func a\ncall b\nend\nfunc b\ncall a\ncall c\nend\nfunc leaf\nend\n"
  expect collectors("{cycle}extern c") == "a b c"
  expect collectors("{cycle}extern c nocollect") == ""
}

test "code that no path reaches can't make a function collect" {
  dead = each("poll", "@x = new Node", "call c", "y:\npoll\ngoto y")
  expect collectors("func a\nreturn\n{dead}\nend\nfunc b\ngoto x\n{dead}\nx:\nend\nextern c") == "c"
  expect collectors("func a\ngoto y\nx:\npoll\nreturn\ny:\nif 1 < 0 goto x\nend") == "a"
}

test "a function that might collect is traced to where it does, even through a cycle" {
  parsed = parser.parse("func a\ncall a\ncall b\nend\nfunc b\ncall a\npoll\nend")
  found = Collecting.of(parsed)
  expect found.point_of(each(0, 1)) == Point { function: 1, at: 1 }
}
