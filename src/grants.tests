test parse_terms {
  "0s"          => Terms { time: 0s, percent: 0 }
  "+1m30s"      => Terms { time: 90s, percent: 0 }
  "10s+20%"     => Terms { time: 10s, percent: 20 }
  "1s+1%"       => Terms { time: 1s, percent: 1 }
  "100ms+1000%" => Terms { time: 100ms, percent: 1000 }
}

expect parse_terms(each("", "-1s", "1s+%", "+50%", "1s++50%", "1s+-5%", "1s+5%%", "1s+5%+5%"))
  is none

expect parse_terms("1s+99999999999999999999%") is none
expect "{default_terms}" == "60s+100%"
