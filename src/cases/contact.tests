// Contact through equipment, and the log that it needs.
import server/scenarios { run_command, write_file }
import ../main {
  check, check_without_log, log_needed, no_log, refused, supported, unsupported, with_tool,
}

test "contact is traced through equipment, and then up through recipes" with scenarios {
  with_tool(() => {
    expect check("""
      equipment: grill, wok
      recipe hash: potato
      2027-01-06 22:00 clean grill
      2027-01-06 23:59 use grill: butter
      2027-01-07 09:05 clean grill
      2027-01-07 09:05 use grill: potato
      menu hash: free of milk
      """)
      == unsupported("""
        UNSUPPORTED hash: free of milk (k:7)
          may contain milk by contact
            butter is declared: contains milk (pantry:2)
            -> may leave traces on grill at 2027-01-06 23:59 (k:4)
            -> may pass to potato at 2027-01-07 09:05 (k:6)
            -> goes into hash (k:2)

        note: a cleaning of grill doesn't count, as it's in the same minute as a use (k:5)
        note: no use of wok is recorded (k:1)
        note: uses from 2027-01-06 to 2027-01-07 are all read with the same recipes and declarations
        1 claim: 0 supported, 1 unsupported
        """)
  })
}

test "equipment is unknown until its first recorded cleaning" with scenarios {
  with_tool(() => {
    expect check("""
      equipment: fryer
      9999-12-31 23:59 use fryer: potato
      menu potato: free of milk
      """)
      == unsupported("""
        UNSUPPORTED potato: free of milk (k:3)
          unknown
            fryer has no earlier cleaning on record (k:1)
            -> may pass to potato at 9999-12-31 23:59 (k:2)

        1 claim: 0 supported, 1 unsupported
        """)
  })
}

test "only a food that's used in the minute of a cleaning carries contact past it" with scenarios {
  with_tool(() => {
    expect check("""
      equipment: pan
      2027-01-07 09:00 use pan: butter
      2027-01-07 10:00 clean pan
      2027-01-07 10:00 use pan: margarine
      2027-01-07 12:00 use pan: potato
      menu potato: free of milk
      """)
      == unsupported("""
        UNSUPPORTED potato: free of milk (k:6)
          unknown
            pan has no earlier cleaning on record (k:1)
            -> may pass to margarine at 2027-01-07 10:00 (k:4)
            -> may leave traces on pan at 2027-01-07 10:00 (k:4)
            -> may pass to potato at 2027-01-07 12:00 (k:5)
          may contain milk by contact
            butter is declared: contains milk (pantry:2)
            -> may leave traces on pan at 2027-01-07 09:00 (k:2)
            -> may pass to margarine at 2027-01-07 10:00 (k:4)
            -> may leave traces on pan at 2027-01-07 10:00 (k:4)
            -> may pass to potato at 2027-01-07 12:00 (k:5)

        note: a cleaning of pan doesn't count, as it's in the same minute as a use (k:3)
        1 claim: 0 supported, 1 unsupported
        """)
  })
}

test "equipment and cleanings alone aren't a log" with scenarios {
  with_tool(() => {
    for log in ["", "equipment: pan", "equipment: pan\n2027-01-07 08:00 clean pan"] {
      text = "menu potato: free of milk\n{log}"
      expect check(text) == refused(log_needed)
      for times in 1..=2 {
        expect check(text + "\nno equipment used".repeat(times)) == supported("""
          supported   potato: free of milk (k:1)
          {no_log}
          1 claim: 1 supported, 0 unsupported
          """)
      }
    }
  })
}

test "makes and discards aren't uses of equipment" with scenarios {
  with_tool(() => {
    expect check("""
      recipe mash: potato
      2027-01-06 09:00 make mash
      2027-01-07 09:00 discard mash
      menu potato: free of milk
      """)
      == refused(log_needed)
  })
}

test "each `no equipment used` is a mistake if any file has a use" with scenarios {
  with_tool(() => {
    write_file("k", "no equipment used\nmenu potato: free of milk\nno equipment used")
    write_file("log", "equipment: fryer\n2027-01-07 11:45 use fryer: potato")
    message = "`no equipment used` can't stand beside the `use` line at log:2"
    for files in ["pantry k log", "log k pantry"] {
      expect run_command(files) == refused("k:1: {message}\nk:3: {message}")
    }
  })
}

test "a long use can't stand beside `no equipment used`" with scenarios {
  with_tool(() => {
    expect check_without_log("equipment: pot\n2027-01-07 09:00 to 10:00 use pot: potato")
      == refused("k:3: `no equipment used` can't stand beside the `use` line at k:2")
  })
}
