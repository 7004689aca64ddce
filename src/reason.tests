import ./result_file

expect Reason.critical("db", :failed("no route")).line() == "critical db failed no route\n"
expect Reason.critical("db", :failed("")).line() == "critical db failed\n"
expect Reason.critical("db", :stale(10.1s)).line() == "critical db stale 11s old\n"
expect Reason.critical("db", :malformed).line() == "critical db malformed\n"
expect Reason.critical("db", :empty).line() == "critical db empty\n"
expect Reason.waiting(1us).line() == "recovery host waiting 1s left\n"
expect Reason.ramping(60s).line() == "recovery host ramping 60s left\n"
expect Reason.optional("gpu", :future, 5).line() == "optional gpu future\n"
expect Reason.tolerated("dns", :unreadable("denied")).line() == "tolerated dns unreadable denied\n"
expect Reason.config_rejected.line() == "config host rejected\n"

test "whatever a check writes, its reason is one printable line" (message: List<u8>) {
  outcome = result_file.parse(concat(["fail ", message]))
  :failed(text) | :several(some(text)) = outcome else panic("it begins with fail")
  line = Reason.critical("db", :failed(text)).line()
  expect line.char_list().count(char => char.is_unsafe_to_print()) == 1 and line.ends_with("\n")
}
