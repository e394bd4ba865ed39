fn is_match(typed: Str, shown: Str) -> Bool { Lookup(typed).matches(shown) }

test is_match {
  "rab", "Stuffed rabbit"                => true
  "abbit", "Stuffed rabbit"              => false
  "rabbits", "Stuffed rabbit"            => false
  "stuffedrabbit", "Stuffed rabbit"      => false
  " RAB\u{a0}stu rab ", "Stuffed rabbit" => true
  "rab kite", "Stuffed rabbit"           => false
  "the", "Theo"                          => true
  "the", "Kite"                          => false
  "keys", "Keystone"                     => true
  "jose", "JOSÉ"                         => true
  "JOSE\u{301}", "Jose"                  => true
  "luk soren", "Łukasz Søren"            => true
  "ива", "Иванов"                        => true
  "1", "Site 14"                         => true
  "4", "Site 14"                         => false
  "lee, ann", "Ann Smith-Lee"            => true
  "o’sh", "O'Shea"                       => true
  "shea", "O'Shea"                       => true
  "mia's", "Mia’s hat"                   => true
  "s", "Mia’s hat"                       => false
  "salt & pep", "Salt & pepper"          => true
  ".*", "Stuffed rabbit"                 => false
}
