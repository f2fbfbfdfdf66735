test parse_terms {
  "0s"          => Terms { time: 0s, percent: 0 }
  "+1m30s"      => Terms { time: 90s, percent: 0 }
  "10s+20%"     => Terms { time: 10s, percent: 20 }
  "1s+1%"       => Terms { time: 1s, percent: 1 }
  "100ms+1000%" => Terms { time: 100ms, percent: 1000 }
}

expect parse_terms(each("", "-1s", "1s+%", "+50%", "1s++50%", "1s+-5%", "1s+5%%", "1s+5%+5%"))
  is none

expect parse_terms("1s+99999999999999999999%") is none

test parse_who {
  "cloud"                => :named("cloud")
  "cloud_detector_v2"    => :named("cloud_detector_")
  "cloud_detectoré"      => :named("cloud_detector\u{fffd}")
  "+41"                  => :named("+41")
  "41"                   => :process(41)
  "0000000000000041"     => :process(41)
  "1"                    => none
  "99999999999999999999" => none
  ""                     => none
}

test "a name that isn't text is read as it is from /proc" {
  bytes: List<u8> = ['a', 0xff, 'b']
  expect parse_who(system.decode_file_name(bytes)) == :named(bytes.utf8_lossy())
}

expect Request.read("a=b=1s") == Request { who: :named("a=b"), terms: Terms { time: 1s } }

test "a request is shown as it was given" {
  text = each("1s", "100ms+1000%", "c++=10s+20%", "41=1.5s")
  expect Request.read(text) is some(request) and "{request}" == text
}
