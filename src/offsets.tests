fn list_of(text: Str) -> OffsetList { OffsetList.read(text) else panic("expected a good list") }

test "each offset goes to its own detector, and the rest are zero" {
  list = list_of("B3=1us,A0=-200ps,B2=1.5ns")
  expect list.at(:a) == [-200, 0, 0, 0] and list.at(:b) == [0, 0, 1500, 1_000_000]
  expect "{list}" == "B3=1us,A0=-200ps,B2=1.5ns"

  full = list_of("A0=1ps,A1=2ps,A2=3ps,A3=4ps,B0=5ps,B1=6ps,B2=7ps,B3=-1us")
  expect full.at(:a) == [1, 2, 3, 4] and full.at(:b) == [5, 6, 7, -1_000_000]
  expect not full.has_repeat()
}

test "an empty list or entry is refused" {
  expect OffsetList.read(each("", ",", "B2=1ns,", ",B2=1ns", "A0=1ns,,B2=1ns")) is none
}

test "an unknown detector is refused" {
  expect OffsetList.read("{each("", "A", "A4", "C0", "b2", "B02", "B+2", " B2", "É")}=1ns") is none
}

test "a time that's bad or out of range is refused" {
  rest = each("", "=", "=1", "=0.5ps", "==1ns", "=1ns=2ns", "=1000001ps", "=-1.000001us")
  expect OffsetList.read("B2{rest}") is none
}

test "a detector that's named twice is noticed, even with no offset or in another list" {
  expect list_of("B2=0ps,A0=1ns,B2=0ps").has_repeat()
  expect OffsetList.joined([list_of("B2=1ns"), list_of("B2=2ns")]).has_repeat()
  expect not OffsetList.joined([list_of("B2=1ns"), list_of("A2=1ns")]).has_repeat()
}
