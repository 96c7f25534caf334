test in_file {
  18_000 => "18"
  18_200 => "18.2"
  18_250 => "18.25"
  18_253 => "18.253"
  18_050 => "18.05"
  3      => "0.003"
}

test clock {
  0          => "0:00.0"
  62_500     => "1:02.5"
  62_549     => "1:02.5"
  62_550     => "1:02.6"
  59_949     => "0:59.9"
  59_950     => "1:00.0"
  86_400_000 => "1440:00.0"
}

test exact_clock {
  0      => "0:00.0"
  13_040 => "0:13.04"
  59_971 => "0:59.971"
  62_005 => "1:02.005"
  62_500 => "1:02.5"
}

test offset {
  -9950 => "−10.0 s"
  -50   => "−0.1 s"
  -49   => "+0.0 s"
  49    => "+0.0 s"
  50    => "+0.1 s"
  250   => "+0.3 s"
}
