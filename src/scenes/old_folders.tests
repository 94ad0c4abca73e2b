// Data folders that earlier relays saved.
import codec
import server/scenarios { kill, start, write_file }
import ../main { with_saving_relay }
import ./bench { dial_in }
import ./helpers {
  call_in, example_reference, logged, raw_mix, receive, restart, send, with_lime, write_reversed,
}

with scenarios

// The log is two files, lab.0 and lab.1, which take turns at each rewrite. The one in use is padded
// with zeros to this size, so only its start is given below.
const padded_log_size = 69_632

// The other has only a blank header, of 64 bytes.
const unused_log: Text = "\n{"-".repeat(62)}\n"

// Writes a folder as a real relay left it, with lab.0 in use. `last_stop` is the line that it wrote
// in lab.end, with a checksum, to say how far the log went at its last clean stop.
fn write_old_folder(log_start: Str, last_stop: Str) {
  var log = codec.from_base64(log_start) else panic("it's base64")
  log.grow_to(padded_log_size, 0)
  write_file("lab/data/lab.0", log)
  write_file("lab/data/lab.1", unused_log)
  write_file("lab/data/lab.end", "\n{last_stop}\n")
}

// The start of lab.0, in base64, from a relay that had no urgent requests. It had released `meal`,
// handed out `dust` and queued `slag`. Then it was restarted, queued `lime` and was killed.
const log_before_urgent = """
  CgoKCgoKCgoKCgoKCgoKCgoKCgoKCgoKCgoKCgoKCgoKCgoKCgoKCgoKCgoKCjMyMDA4MjExNjYgIzMgNTU3CgoyNDE2MjU5
  OTE1IDAgga+ZYcEbqYKc+0rfMKQD3zBAMv6CQ0NhTxqghgEbQJ3TA0RTaU8yGWDqG8BUOgFFQWwyTzMZMHUa4NFNRUZlMk8z
  GSBOGhCKLkpyZWYtY2VtZW50Cgo2MjUzMjAzNzQgMCCBr5lhwRmQAwoKMTg4MDU3MjA1MSAwIIGvmWHBOK/BlxeIRBSSlNWw
  O7bOyeblWfEq+oLy1mrhAkRkdXN0wSkVRmtpbG4tMQAB4OBgAgoKNzQ4MTY5OTE1IDAgga+ZYcE4r8GXF4hEFJKU1bA7ts7J
  5uVZ8Sr6gvLWauEDRHNsYWfBKRVGa2lsbi0xAADg4GADCgo3MjAyMjE2NDEgMCCBr5lhwTivwQulg/wBRBSSlFg6ZmluYWwg
  MSBtZWFsIHhyZi0xIENhTz00My4xIFNpTzI9MTMuOSBBbDJPMz0zLjQgRmUyTzM9Mi4x+0qC8tZq4QFEbWVhbMEpFUZraWxu
  LTEKCjMwOTE1OTE0NDUgMCCBr5lhwpBLRXhyZi0xgjuf8Mlk6gRAndMDQJ3TA0Cd0wNAndMD6gTAVDoBwFQ6AcBUOgHAVDoB
  6gTg0U0A4NFNAODRTQDg0U0A6gQQii4AEIouABCKLgAQii4AAAoKNDE2Njg5MjIyMSA2IAoKMTczNzMxNzk0NyA1NTcgga+Z
  YsEZkATBOK/BlxeIRBSSlNWwO7bOyeblWfEq+oLy1mrhBERsaW1lwSkVRmtpbG4tMQAA4OBgBAo=
  """

test "a folder from before there were urgent requests still works, and its requests are routine" {
  with_saving_relay(() => {
    kill()
    write_old_folder(log_before_urgent, last_stop: "372111815 1070 13 2 200")
    start([])
    expect call_in("kiln-1")
      == ["final 1 meal xrf-1 {raw_mix}", "queued 2 dust", "queued 3 slag", "queued 4 lime"]
    expect send("kiln-1", "urgent upset\n") == "queued 5 upset\n"
    if each(false, true) { restart(:kill) }

    var first = dial_in("xrf-1", checks: 1)
    first.work("upset check dust slag lime check")
    expect first.given() is none
  })
}

// The start of lab.0 from a relay that never recalled an `unable`. `meal` had ended so, and `dust`
// had been recalled when xrf-1 read CaO=64.6. Then it was restarted, queued the urgent `upset` and
// was killed.
const log_before_unable = """
  CgoKCgoKCgoKCgoKCgoKCgoKCgoKCgoKCgoKCgoKCgoKCgoKCgoKCgoKCgoKCjQwMDQ5MzM3MjQgIzMgNDkxCgoyNDE2MjU5
  OTE1IDAgga+ZYcEbqYKc+0rfMKQD3zBAMv6CQ0NhTxqghgEbQJ3TA0RTaU8yGWDqG8BUOgFFQWwyTzMZMHUa4NFNRUZlMk8z
  GSBOGhCKLkpyZWYtY2VtZW50CgozNjEwMTI0OTgxIDAgga+ZYcEZkAIKCjg1NTM4NjA0MCAwIIGvmWHBOK/BlxeIRBSSlNWw
  O7bOyeblWfEq+oPy1mrhWvQCRGR1c3QAwSkVRmtpbG4tMQEB4EV4cmYtMWFFeHJmLTECCgoxODc1NzgxNDg1IDAgga+ZYcE4
  r8ELpYP8AUQUkpRYGmZpbmFsIDEgbWVhbCB4cmYtMSB1bmFibGX7SoPy1mrhWvQBRG1lYWwAwSkVRmtpbG4tMQoKNDE4MTQ0
  NjE0NSAwIIGvmWHCkEtFeHJmLTGCO5/wyWTqBUCd0wNAndMDQJ3TA0Cd0wPAt9kD6gXAVDoBwFQ6AcBUOgHAVDoBwFQ6AeoF
  4NFNAODRTQDg0U0A4NFNAODRTQDqBRCKLgAQii4AEIouABCKLgAQii4AAwoKMzQzNDc0NjQwNCA1IAoKNDA5MjEwNTQxIDQ5
  MSCBr5liwRmQA8E4r8GXF4hEFJKU1bA7ts7J5uVZ8Sr6g/LWauFa9ANFdXBzZXQBwSkVRmtpbG4tMQAA4OBgAwo=
  """

test "a folder from before `unable` was recalled still works, even in another order" {
  with_saving_relay(() => {
    kill()
    write_old_folder(log_before_unable, last_stop: "3917945060 1231 13 2 200")
    if each(false, true) { write_reversed(example_reference) }
    start([])
    expect call_in("kiln-1") == ["final 1 meal xrf-1 unable", "queued 2 dust", "queued 3 upset"]

    // This makes a run with the last reading that was saved.
    var first = dial_in("xrf-1", checks: 0)
    first.reply("check", with_lime("64.45"))
    expect logged("run CaO").size == 1 and logged("reference changed") == []

    first.redial(checks: 3)
    var second = dial_in("xrf-2", checks: 3)
    expect first.heard == "measure 4 upset 3\n"
    second.jam_on("dust")
    second.pass(1)
    expect receive("kiln-1") == "recalled 2 dust xrf-2 unable\n"
  })
}

// The start of lab.0 from a relay that kept all of the saved request's types in desk.stet. xrf-2
// had been given `dust`, and xrf-1 had released `meal` and had `lump` recalled as `unable`. Then it
// was restarted, queued the urgent `upset` and was killed.
const log_before_split = """
  CgoKCgoKCgoKCgoKCgoKCgoKCgoKCgoKCgoKCgoKCgoKCgoKCgoKCgoKCgoKCjI4MDg2ODk2MjQgIzMgNjcwCgoyNDE2MjU5
  OTE1IDAgga+ZYcEbqYKc+0rfMKQD3zBAMv6CQ0NhTxqghgEbQJ3TA0RTaU8yGWDqG8BUOgFFQWwyTzMZMHUa4NFNRUZlMk8z
  GSBOGhCKLkpyZWYtY2VtZW50Cgo2MjUzMjAzNzQgMCCBr5lhwRmQAwoKMTA0OTQwNTQ1NSAwIIGvmWHBOK/BlxeJRBS4R5KU
  1bA7ts7J5uVZ8Sr6g/LWauFa9AFEZHVzdAAAwSkVRmtpbG4tMQAB4OBgAQoKMTk1NjM3MTM0NCAwIIGvmWHBOK/BlxeJRBS4
  R5KU1bA7ts7J5uVZ8Sr6g/LWauFa9ANEbHVtcAABwSkVRmtpbG4tMQAB4EV4cmYtMWADCgoyMTA3NTQwNTkyIDAgga+ZYcE4
  r8ELpYP8AUQUkpRYOmZpbmFsIDIgbWVhbCB4cmYtMSBDYU89NDMuMSBTaU8yPTEzLjkgQWwyTzM9My40IEZlMk8zPTIuMftK
  g/LWauFa9AJEbWVhbADBKRVGa2lsbi0xCgo0MjA5MzAwODgwIDAgga+ZYcKQS0V4cmYtMoI7n/DJZOoDQJ3TA0Cd0wNAndMD
  6gPAVDoBwFQ6AcBUOgHqA+DRTQDg0U0A4NFNAOoDEIouABCKLgAQii4AAAoKMzA5MTU5MTQ0NSAwIIGvmWHCkEtFeHJmLTGC
  O5/wyWTqBECd0wNAndMDQJ3TA0Cd0wPqBMBUOgHAVDoBwFQ6AcBUOgHqBODRTQDg0U0A4NFNAODRTQDqBBCKLgAQii4AEIou
  ABCKLgAACgozOTU5MzY2MzQ2IDcgCgo5NTQxMjgzODIgNjcwIIGvmWLBGZAEwTivwZcXiUQUuEeSlNWwO7bOyeblWfEq+oPy
  1mrhWvQERXVwc2V0AQDBKRVGa2lsbi0xAADg4GAECgo0ODYzOTczNjEgPTc1MQo=
  """

test "a folder from before the desk was split up still works" {
  with_saving_relay(() => {
    kill()
    write_old_folder(log_before_split, last_stop: "2314910847 1531 18 2 200")
    start([])
    expect call_in("kiln-1")
      == ["queued 1 dust", "final 2 meal xrf-1 {raw_mix}", "queued 3 lump", "queued 4 upset"]

    // `lump` waits for xrf-2, since it was recalled from xrf-1, and isn't recalled a second time.
    var second = dial_in("xrf-2", checks: 1), first = dial_in("xrf-1", checks: 1)
    first.work("dust check")
    expect first.given() is none
    second.work("upset check")
    second.jam_on("lump")
    second.pass(1)
    expect receive("kiln-1").lines() == [
      "final 1 dust xrf-1 {raw_mix}",
      "final 4 upset xrf-2 {raw_mix}",
      "final 3 lump xrf-2 unable",
    ]
  })
}
