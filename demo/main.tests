import system { FakeLog, FakeStdout }

test "the demo prints the farm's three schedules" {
  var stdout = FakeStdout.new()
  code = with Console = edit stdout, Log = FakeLog.new() { main() }
  expect code == 0
  expect stdout.out.utf8_lossy() == """
    Baler: basis 25,000.00, half_year
      Year      Amount  Accumulated
      2025    4,166.67     4,166.67
      2026    8,333.33    12,500.00
      2027    8,333.33    20,833.33
      2028    4,166.67    25,000.00
    Tractor: basis 80,000.00, mid_quarter
      Year      Amount  Accumulated
      2026   29,750.00    29,750.00
      2027   22,100.00    51,850.00
      2028   13,260.00    65,110.00
      2029    7,956.00    73,066.00
      2030    6,163.56    79,229.56
      2031      770.44    80,000.00
    Irrigation rig: basis 60,000.00, mid_quarter
      Year      Amount  Accumulated
      2026    1,607.14     1,607.14
      2027   12,512.76    14,119.90
      2028    9,831.45    23,951.35
      2029    7,724.71    31,676.06
      2030    7,309.40    38,985.46
      2031    7,309.41    46,294.87
      2032    7,309.40    53,604.27
      2033    6,395.73    60,000.00

    """
}
