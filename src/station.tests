test is_code {
  "OTT"          => true
  "CN.A54-00"    => true
  "7"            => true
  "A".repeat(32) => true
  "A".repeat(33) => false
  ""             => false
  "Ott"          => false
  "A/B"          => false
  "OTT "         => false
  "-A"           => false
  "ÉA"           => false
}
