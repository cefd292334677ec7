test "the example lists the holders in order" {
  expect who_to_ask(building_file, deal_file) == ["Acme Legal", "Birch Software"]
}

test "the example lists the blocks, best first" {
  expect where_to_go(building_file, deal_file) == [["402"], ["302"]]
}

test "damaged records are refused or checked, and never crash" (position: u16, new_byte: u8?) {
  var damaged = copy building_file
  index = Int(position) % damaged.size
  if new_byte is some(byte) { damaged[index] = byte } else { damaged.truncate(index) }
  _ = who_to_ask(damaged, deal_file) catch _ { return }
}
