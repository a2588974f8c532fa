// Parses a line into a request. README.md lists the commands.

pub type Request = plan

pub type BadRequest = unknown_command

pub fn parse(line: [u8]) -> Request {
  text = line.utf8() else fail BadRequest.unknown_command
  match text.words().list()[..] {
    ["PLAN"] => :plan
    else => fail BadRequest.unknown_command
  }
}
