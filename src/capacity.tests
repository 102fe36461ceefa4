test max_uploads {
  20, none         => 1
  40, none         => 3
  1024, none       => 464
  1024, 1 << 30    => 464
  524_288, 1 << 30 => 8192
}
