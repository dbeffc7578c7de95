import ./helpers { header, header_with, is_same, number }
import ./listing { listed }

test "an order's driving is each drive times its visits, even where there's no service" {
  stations = listed(
    header_with("Drive_Seconds")
      + "storage,0,2,105.25\npack,120,.5, 30 \nlabel,10,1,\nclosed,900,0,500"
  )
  expect is_same(total_driving(stations), number("225.5"))
  expect total_driving(listed("{header}a,1,1")).is_zero()
}

test "every row's drive is counted once" (drives: List<u16>) {
  rows = List.filled_by(drives.size, at => "s{at},0,0.5,{drives[at]}\n")
  total = total_driving(listed(header_with("Drive_Seconds") + "{rows.join("")}pack,1,1,"))
  expect is_same(total, number("{drives.sum(drive => Int(drive))}").div_whole(2))
}
