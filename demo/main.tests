import system { FakeLog, FakeStdout }

test "the demo explains each variant, and finds the splice" {
  var stdout = FakeStdout.new()
  code = with Console = edit stdout, Log = FakeLog.new() { main() }
  expect code == 0
  expect stdout.out.utf8_lossy().lines() == [
    "GATTACAGCCTA  read 9000, errors explain 0.0   original, corrected to 9337",
    "CCGGTTAACCGG  read 4000, errors explain 0.0   original, corrected to 4005",
    "GATTACAGCCTC  read 320, errors explain 333.3  misreading of GATTACAGCCTA",
    "GATTACTGCCTA  read 150, errors explain 15.1   original, corrected to 151",
    "GATTACAACCGG  read 25, errors explain 0.0     original, corrected to 25",
    "GATTACAGGCTA  read 17, errors explain 15.1    misreading of GATTACAGCCTA",
    "CCGGTAACCGG   read 5, errors explain 4.0      misreading of CCGGTTAACCGG",
    "CATTACTGCCTA  read 1, errors explain 0.3      misreading of GATTACTGCCTA",
    "GATTACAACCGG may be 6 symbols of GATTACAGCCTA and then the end of CCGGTTAACCGG",
  ]
}
