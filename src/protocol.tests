import ./samples { day }

const announcement = "ANNOUNCE c-1 ore 10000 A B 2100-01-03 2100-01-04 2100-01-02T00:00:00Z"

fn parse_with(word: Str, replacement: Str) -> Request {
  parse(announcement.replace(word, replacement))
}

test "a loading date covers its whole day, and a time is exact" {
  cargo = samples.cargo("c-1", :ore, "A", "B", 3, 4)
  expect parse(announcement) == :announce(Cargo { ..cargo, latest: day(5) - 1s })
  expect parse_with("2100-01-04", "2100-01-04T02:00:00+02:00") == :announce(cargo)
  expect parse_with("2100-01-04", "2100-01-03") is :announce(_)
}

test "a group is optional" {
  expect parse("{announcement} east") is :announce(Cargo { group: some("east"), .. })
  expect parse("{announcement} a=b") fails :bad_name
  expect parse("{announcement} east west") fails :bad_arguments
}

test "a malformed request is refused, with the reason" {
  expect parse("") fails :unknown_command
  expect parse([0xff]) fails :unknown_command
  expect parse("PLAN now") fails :bad_arguments
  expect parse("AWARD") fails :bad_arguments
  expect parse("AWARD {each("0", "x", "9".repeat(30))}") fails :bad_number
  expect parse_with(" ore", "") fails :bad_arguments
  expect parse_with("c-1", each("c=1", "é", "c".repeat(65))) fails :bad_name
  expect parse_with("ore", "oil") fails :bad_kind
  expect parse_with("10000", each("0", "-1", "1000001", "1e4", "9".repeat(30))) fails :bad_tonnes
  expect parse_with("2100-01-04", "2100-02-30") fails :bad_time
  expect parse_with("2100-01-04", "9900-01-01") fails :bad_time
  expect parse_with("T00:00:00Z", "") fails :bad_time
  expect parse_with("2100-01-04", "2100-01-02") fails :dates_reversed
  expect parse_with(" B ", " A ") fails :same_port
}

test "no word in any place makes the parser panic" (place: u8, word: Text) {
  var words = announcement.words().map(each_word => copy each_word)
  words[place % words.size] = word
  _ = parse(words.join(" ")) catch _ { return }
}

test "a release names one bid" {
  expect parse("RELEASE 7") == :release(7)
  expect parse(each("RELEASE", "RELEASE 7 8")) fails :bad_arguments
  expect parse("RELEASE {each("0", "none")}") fails :bad_number
}

test "a report has the last cargo loaded, a port, the holds and a time" {
  expect parse("REPORT 7 A coal 2100-01-01T00:00:00Z") == :report(7, samples.start())
  expect parse("REPORT none A clean 2100-01-01T02:00:00+02:00")
    == :report(none, Position { ..samples.start(), last_cargo: none })

  expect parse("REPORT none A coal") fails :bad_arguments
  expect parse("REPORT none A coal 2100-01-01T00:00:00Z more") fails :bad_arguments
  expect parse("REPORT {each("0", "clean")} A coal 2100-01-01T00:00:00Z") fails :bad_number
  expect parse("REPORT none A=B coal 2100-01-01T00:00:00Z") fails :bad_name
  expect parse("REPORT none A {each("sand", "none")} 2100-01-01T00:00:00Z") fails :bad_kind
  expect parse("REPORT none A coal 2100-01-01") fails :bad_time
}

test "an extension has a bid's number and a time" {
  expect parse("EXTEND 7 2100-01-03T02:00:00+02:00") == :extend(7, day(3))
  expect parse(
    each("EXTEND", "EXTEND 7", "EXTEND 7 2100-01-03T00:00:00Z more")
  ) fails :bad_arguments
  expect parse("EXTEND {each("0", "none")} 2100-01-03T00:00:00Z") fails :bad_number
  expect parse("EXTEND 7 {each("2100-01-03", "9999-12-31T23:59:59-23:59")}") fails :bad_time
}
