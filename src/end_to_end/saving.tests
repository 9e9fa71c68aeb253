// The album is saved whole or not at all, and nothing is written over, whatever happens meanwhile.
import sim
import server/scenarios {
  check_all_or_nothing, check_concurrent, read_file_bytes, run_command, write_file,
}
import /test/wavs { Chunk, Wrapping }
import ../main {
  File, disc_wav, fine_raw, old_wav, padded_raw, refused, run_harmlessly, song_samples, song_wav,
  song_wrapping, stored, wav_format, with_files, with_short_stripes,
}

test "nothing is ever written over" with scenarios {
  with_files([fine_raw, padded_raw], () => {
    target = each("old", ".", "fine.raw")
    expect run_command("--from 24 --bits 16 -o {target} fine.raw old/padded.raw")
      == refused(1, "{target}: it already exists")
    expect read_file_bytes("fine.raw") == fine_raw.bytes
    expect read_file_bytes("old/padded.raw") == padded_raw.bytes
  })
}

test "another disc's folder isn't taken for the output" with scenarios {
  with_files([disc_wav("disc1"), disc_wav("disc2")], () => {
    expect run_harmlessly("--bits 8 --out disc1 disc2/03.wav")
      == refused(1, "disc1: it already exists")
  })
}

test "something that takes the folder's name meanwhile isn't written over" with scenarios {
  with_files([fine_raw], () => {
    mine = each("out", "out/fine.raw")
    operation = each(1..=80)
    (outcome, was_first) = sim.pause_at_file_operation(
      operation,
      1m,
      () => run_command("--from 24 --bits 16 -o out fine.raw"),
      _ => {
        is_free = read_file_bytes("out/fine.raw") is none
        if is_free { write_file(mine, "mine") }
        is_free
      },
    )

    if operation == 80 { expect was_first is none }  // So no operation was left out.
    if was_first == true {
      expect outcome.exit_code == 1
      expect outcome.stderr.contains("already exists")
      expect read_file_bytes(mine) == "mine".bytes
    } else {
      expect outcome.exit_code == 0
      expect read_file_bytes("out/fine.raw")?.size == 6 * 2
    }
  })
}

test "two runs for one folder never mix their tracks" with scenarios {
  command = "--from 24 -o out fine.raw old/padded.raw"
  with_files(
    [fine_raw, padded_raw],
    () => check_concurrent("{command} --bits 16", "{command} --bits 8", busy: ["busy"]),
  )
}

test "a folder that can't be made is named once" with scenarios {
  with_files([fine_raw], () => {
    expect run_command("--from 24 --bits 16 -o lost/out fine.raw")
      == refused(1, "couldn't save the album: lost/out: no such file or folder")
  })
}

test "a full disk is named, and nothing is saved" with scenarios {
  with_files([fine_raw], () => {
    scenarios.main_host().edit_disk(disk => { disk.free_bytes = 5 })
    expect run_command("--from 24 --bits 16 -o out fine.raw")
      == refused(1, "couldn't save the album: fine.raw: the disk is full")
    expect read_file_bytes("out/fine.raw") is none
  })
}

test "whatever fails, an album of raw tracks is saved whole or not at all" with scenarios {
  with_files(
    [fine_raw, padded_raw],
    () => check_all_or_nothing("--from 24 --bits 16 -o out fine.raw old/padded.raw"),
  )
}

test "whatever fails, an album of WAVs is saved whole or not at all" with scenarios {
  with_files(
    [song_wav, old_wav],
    () => check_all_or_nothing("--bits 16 -o out 1-song.wav 2-old.wav"),
  )
}

test "an album is saved whole or not at all while stripes are being written and synced"
    with scenarios {
  with_short_stripes([fine_raw, File { ..padded_raw, path: "padded.raw" }], () => {
    check_all_or_nothing("--from 24 --bits 16 --block 1 -o out fine.raw padded.raw")
  })
}

// A survey of the quiet track would leave the loud one no headroom.
test "a track that changes meanwhile is finished as one version, or not at all" with scenarios {
  quiet = stored(24, List.filled(8, 1001))
  changed = stored(24, List.filled(each(4, 8, 12), each(8_388_607, -2001)))
  with_files([], () => {
    write_file("quiet/take.raw", quiet)
    write_file("changed/take.raw", changed)
    command = "--from 24 --bits 16 --block 1"
    expect run_command("{command} -o before quiet/take.raw").exit_code == 0
    expect run_command("{command} -o after changed/take.raw").exit_code == 0

    operation = each(1..=120)
    (outcome, change) = sim.pause_at_file_operation(
      operation,
      1m,
      () => run_command("{command} -o out quiet/take.raw"),
      _ => write_file("quiet/take.raw", changed),
    )

    if operation == 120 { expect change is none }  // So no operation was left out.
    finished = read_file_bytes("out/take.raw")
    if outcome.exit_code == 0 {
      expect finished == read_file_bytes("before/take.raw")
        or finished == read_file_bytes("after/take.raw")
    } else {
      expect outcome == refused(1, "quiet/take.raw: it has changed since it was read")
      expect finished is none
    }
  })
}

test "a WAV that's retagged meanwhile is finished as one version, or not at all" with scenarios {
  tag = Chunk { id: "LIST", body: List.filled(each(2, 16, 300), u8(9)) }
  retagged = Wrapping { ..song_wrapping, before_data: [tag, song_wrapping.before_data[1]] }.around(
    wav_format(24, 2, 1024),
    song_samples,
  )
  with_files([song_wav], () => {
    write_file("retagged/1-song.wav", retagged)
    expect run_command("--bits 16 -o before 1-song.wav").exit_code == 0
    expect run_command("--bits 16 -o after retagged/1-song.wav").exit_code == 0

    operation = each(1..=140)
    (outcome, change) = sim.pause_at_file_operation(
      operation,
      1m,
      () => run_command("--bits 16 -o out 1-song.wav"),
      _ => write_file("1-song.wav", retagged),
    )

    if operation == 140 { expect change is none }  // So no operation was left out.
    finished = read_file_bytes("out/1-song.wav")
    if outcome.exit_code == 0 {
      expect finished == read_file_bytes("before/1-song.wav")
        or finished == read_file_bytes("after/1-song.wav")
    } else {
      expect outcome == refused(1, "1-song.wav: it has changed since it was read")
      expect finished is none
    }
  })
}
