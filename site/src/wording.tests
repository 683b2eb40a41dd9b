test verdict {
  []                                 => "It's too soon to say."
  [:uncounted]                       => "It's too soon to say."
  [:needs_release, :waiting, :watch, :uncounted] => "Not yet."
  [:turning, :under_control]         => "Yes, everywhere."
  [:turning, :uncounted]             => "In 1 of 2 bays."
  [:needs_count, :uncounted]         => "It's too soon to say."
  [:needs_count, :watch]             => "Not yet."
  [:needs_count, :under_control]     => "In 1 of 2 bays."
  [:under_control, :watch, :waiting] => "In 1 of 3 bays."
}
