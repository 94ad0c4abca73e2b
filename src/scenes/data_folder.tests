// Where the data folder may be, and what happens if it's damaged or its disk fails.
import server/scenarios {
  checkpoint, kill, read_file_bytes, remove_file, send_sigterm, set_disk_fault, wait, write_file,
}
import ../main { with_relay, with_saving_relay }
import ./bench { hold_answer }
import ./helpers {
  call_again, call_in, certified, raw_mix, receive, refusal_to_start, restart, send,
}

with scenarios

test "the reference may be in the data folder" {
  with_relay("--data .", () => { expect call_in("kiln-1") == [] })
}

type Damage = emptied | removed | overwritten | cut_short | one_bit

test "the relay doesn't start over damaged data, however often it's tried" {
  with_saving_relay(() => {
    _ = hold_answer()
    if each(false, true) { kill() } else { send_sigterm() }

    damage = each(Damage.all)
    for file in ["lab/data/lab.0", "lab/data/lab.1", "lab/data/lab.end"] {
      var contents = read_file_bytes(file) else continue
      name_at = contents.find_bytes("ref-cement")
      match damage {
        :emptied | :removed => contents.clear()
        :overwritten => contents = List.filled(contents.size, 'x')
        :cut_short => if name_at is some(at) { contents.truncate(at) }
        :one_bit => if name_at is some(at) { contents[at] ^= 1 }
      }

      if damage is :removed { remove_file(file) } else { write_file(file, contents) }
    }

    for _ in 0..2 {
      expect refusal_to_start().contains("can't use the data folder")
    }
  })
}

test "the relay doesn't start if the folder can't be written" {
  with_relay(() => {
    if each(true, false) {
      write_file("lab", "a file")
    } else {
      set_disk_fault(each(:full, :error))
    }

    expect refusal_to_start().contains("can't use the data folder")
  })
}

test "if a change can't be saved, nobody is told of it, and the relay exits" {
  with_saving_relay(() => {
    var first = hold_answer()
    since = checkpoint()
    set_disk_fault(:error)
    told = if each(true, false) {
      send("kiln-1", "measure dust\n")
    } else {
      first.pass(1)
      ""
    }

    wait(1m)
    expect told + receive("kiln-1") == ""
    expect since.exit_codes() == [1] and since.was_logged("can't be written")
  })
}

test "an analyzer's bad line gets its goodbye without waiting for the disk" {
  with_saving_relay(() => {
    var first = hold_answer()
    first.pass(1)
    _ = send("kiln-1", "measure dust\n")
    expect first.given() == "dust"
    set_disk_fault(:slow(10s))
    first.say("nonsense")
    expect first.heard == "bye bad-line\n"
    wait(1m)
  })
}

test "whatever fails, all that an operator was told still holds" {
  with_saving_relay(() => {
    _ = hold_answer()
    _ = send("kiln-1", "measure dust\n")
    told = simulate(() => {
      _ = send("xrf-1", "result 5 {certified}\n")
      send("kiln-1", "drop 2\nmeasure slag\n")
    })

    restart(:power_loss)
    list = call_again("kiln-1")
    final = "final 1 meal xrf-1 {raw_mix}"
    expect list.first() == final or (list.first() == "queued 1 meal" and not told.contains(final))
    expect list[1..].all(line => line is "queued 2 dust" | "queued 3 slag")
    if told.contains("dropped 2") { expect not list.has("queued 2 dust") }
    if told.contains("queued 3") { expect list.has("queued 3 slag") }
    expect send("kiln-1", "measure meal\n")
      == "queued {if list.has("queued 3 slag") { 4 } else { 3 }} meal\n"
  })
}
