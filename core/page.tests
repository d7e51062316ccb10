test is_page_line {
  "Page 2"                   => true
  "  pAGE  02/10  Acme"      => true
  "Page 2 of many"           => true
  "Sheet 2 OF 3"             => true
  "SHEET 2 of 3 Acme Cycles" => true
  ""                         => false
  "Page"                     => false
  "Pages 2"                  => false
  "Page2 1"                  => false
  "Page 2.5"                 => false
  "Page 2a"                  => false
  "Page +2"                  => false
  "Page ٢"                   => false
  "Page 2/"                  => false
  "Page /3"                  => false
  "Page 1/2/3"               => false
  "Sheet 2"                  => false
  "Sheet 2 of"               => false
  "Sheet 2 of steel"         => false
  "Sheet 2 of 3mm steel"     => false
  "Sheet 2 by 3"             => false
  "Sheet 1/2 of 3"           => false
  ".Page 2"                  => false
  "0 Page 2"                 => false
  `"Page" 2`                 => false
  "Rev 3"                    => false
}
