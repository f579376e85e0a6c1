// The reasons for which a data sheet is refused.

pub table SheetFault | message: Str {
  unknown_line       | "expected a setting, or a row such as `at 20 C: 8 h to 3 d`"
  not_utf8           | "the text isn't UTF-8"
  bad_product        | "the product's name is blank"
  bad_temperature    | "expected a temperature from -100 C to 150 C or -148 F to 302 F, to a tenth of a degree"
  bad_humidity       | "expected a humidity from 0.1 % to 100 %, to a tenth of a percent"
  bad_margin         | "expected a margin from 0.1 C to 150 C or 0.1 F to 270 F, to a tenth of a degree"
  bad_waits          | "expected two waits, such as `8 h to 3 d` or `8 h to unlimited`"
  bad_wait           | "expected a wait in min, h or d, of whole minutes from 1 min to 100 years"
  max_not_after_min  | "the maximum wait has to be longer than the minimum"
  repeated           | "an earlier line gives this already"
  slower_when_warmer | "this row waits longer than a colder one"
  no_product         | "the sheet has no `product`"
  no_min_curing      | "the sheet has no `minimum curing temperature`"
  no_max_humidity    | "the sheet has no `maximum humidity`"
  no_dew_margin      | "the sheet has no `dew point margin`"
  no_rows            | "the sheet has no row of waits"
  bad_line_break     | "a line has to end with LF or CR LF"
  bad_drying         | "expected only a drying time after the waits, such as `, dry in 4 h`"
  dry_after_min      | "the drying time can't be longer than the minimum wait"
  wetter_when_warmer | "this row takes longer to dry than a colder one"
  no_drying          | "this row has no drying time, though another row has"
}

pub data BadSheet {
  // Counts from 1. It's 0 if the fault is that something is missing.
  line: Int,
  fault: SheetFault,
}

// Says in English what's wrong. The text lasts for good, and isn't to be freed.
export fn BadSheet.message(self) -> Str { @fault.message }
