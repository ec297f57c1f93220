test "a hello has one plain name" {
  expect parse_hello("hello ann") == "ann"
  expect parse_hello(" hello  Bo_2.b-c ") == "Bo_2.b-c"
  expect parse_hello("hello {"a".repeat(32)}") == "a".repeat(32)

  expect parse_hello("hello {"a".repeat(33)}") is none
  expect parse_hello(each("", "hello", "hello ann lee", "hello a=b", "hello \x1b", "hi ann"))
    is none
}
