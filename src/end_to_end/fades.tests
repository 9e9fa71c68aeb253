// --fade-in and --fade-out: what they change, their times, and which track they go to.
import server/scenarios { CommandResult, read_file_bytes, run_command, write_file }
import /test/plain
import ../main {
  disc_wav, fine_raw, gapped_raw, padded_raw, quiet_wav, refused, run_harmlessly, stored,
  with_files,
}

// Ways to spell a path, each with the disc whose track it leads to.
const spellings: List<(Text, Int?)> = [
  ("disc1/03.raw", 1),
  ("./disc1//03.raw", 1),
  ("disc2/../disc1/03.raw", 1),
  ("disc2/03.raw", 2),
  ("disc1/../disc2/03.raw", 2),
  ("spare/disc1/03.raw", 3),
  ("./03.raw", 4),
  ("lost/03.raw", none),
]

// Each of these is nearest to 857 frames, at 100 a second, whatever digits go in place of its #.
const fade_times: List<Text> = [
  "8.571428571#s", "+8.571#sec", "8571.#ms", "8571428.#us", "8571428571.#ns", ".1428#m",
  "0.002380#h", "0.00009920#d", "0.100000#m2.571#s", "PT8.571#S", "PT0.1428#M",
]

test "a fade only touches its own frames, in its own track" with scenarios {
  with_files([], () => {
    write_file("old/long.raw", stored(16, List.filled(20, 20_000)))
    write_file("other.raw", stored(16, [1, 2]))
    fades = "--rate 10 --fade-in long.raw 200ms --fade-out old/long.raw 0.4s"
    expect run_command("--from 16 --bits 16 -o out {fades} old/long.raw other.raw").exit_code == 0
    expect read_file_bytes("out/other.raw") == stored(16, [1, 2])

    wanted = [0, 10_000, 20_000, 20_000, 20_000, 20_000, 15_000, 10_000, 5000, 0]
    levels = plain.decode(read_file_bytes("out/long.raw") else [], 16)
    expect levels.size == 20
    for i, level in levels {
      expect (level / 65_536 - wanted[i / 2]).abs() <= if 4 <= i < 12 { 0 } else { 1 }
    }
  })
}

test "a track that fits is reported as dithered just in its fade" with scenarios {
  with_files([gapped_raw], () => {
    layout = "--from 16 --channels 1 --rate 1000"
    outcome = run_command("{layout} --bits 16 --fade-in take.raw 2ms --out cd take.raw")
    expect outcome == CommandResult {
      stdout: """
        Gain: 0 dB
        track     frames  bits        peak         gaps  result           RMS error  worst error
        take.raw      25    16  -7.01 dBFS  1 (0.010 s)  fades dithered  -92.4 dBFS     1.00 LSB

        """,
    }
  })
}

test "fade times from a calculator are accepted" with scenarios {
  with_files([quiet_wav], () => {
    fades = "--fade-in quiet.wav 3.3333333333ms --fade-out quiet.wav 0.008571428571428571s"
    expect run_command("--bits 16 {fades} --out cd quiet.wav") == CommandResult {
      stdout: """
        Gain: 0 dB
        track      frames  bits         peak  gaps  result     RMS error  worst error
        quiet.wav      24    24  -83.15 dBFS  none  dithered  -94.6 dBFS     1.18 LSB

        """,
    }
  })
}

test "a fade's time may have any number of places, in any form" (digits: List<u8>) with scenarios {
  places = digits.map(digit => "{digit}").join("").repeat(each(1, 30))
  time = each(fade_times).replace("#", places)
  option = each("--fade-in", "--fade-out")
  with_files([], () => {
    write_file("take", stored(16, List.filled(900, 20_000)))
    command = "--from 16 --bits 16 --channels 1 --rate 100 take {option} take"
    expect run_command("{command} {time} -o out").exit_code == 0
    expect run_command("{command} 8.57s -o wanted").exit_code == 0
    expect read_file_bytes("out/take") == read_file_bytes("wanted/take")
  })
}

test "a fade that can't be meant is refused" with scenarios {
  with_files([fine_raw], () => {
    command = "--from 24 --bits 16 --rate 1000 -o out fine.raw {each("--fade-in", "--fade-out")}"
    too_long = refused(2, "fine.raw: a fade is longer than the track, so check --rate too")
    expect run_command("{command} fine.raw 4ms") == too_long
    expect run_command("{command} fine.raw 300000000h --rate 4294967295") == too_long
    expect run_command("{command} fine.raw -1ms").stderr.contains("has to be a length of time")
    expect run_command("{command} find.raw 1ms")
      == refused(2, "find.raw: it has a fade, but isn't one of the tracks")
    expect run_command("{command} fine.raw 1ms --fade-in fine.raw 0s --fade-out fine.raw 0s")
      == refused(2, "fine.raw: it has two fades at the same end")
    expect run_command("{command} fine.raw 3ms").exit_code == 0
  })
}

test "a fade for one disc's track isn't given to the other disc's" with scenarios {
  with_files([], () => {
    write_file("disc1/03.raw", fine_raw.bytes)
    write_file("disc2/03.raw", padded_raw.bytes)
    expect run_command(
      "--from 24 --bits 16 --rate 10 -o out --fade-out disc1/03.raw 0.2s disc2/03.raw"
    ) == refused(2, "disc1/03.raw: it has a fade, but isn't one of the tracks")
  })
}

test "a fade for another disc's WAV is refused, though the two are alike" with scenarios {
  with_files([disc_wav("disc1"), disc_wav("disc2")], () => {
    expect run_harmlessly("--bits 16 --fade-out disc1/03.wav 8ms --out cd disc2/03.wav")
      == refused(2, "disc1/03.wav: it has a fade, but isn't one of the tracks")
  })
}

test "a fade goes to the very file that it names, or the album is refused" with scenarios {
  (track, disc) = each(spellings.filter(spelling => spelling.1 is not none))
  (faded, faded_disc) = each(spellings)
  option = each("--fade-in", "--fade-out")
  with_files([], () => {
    // They're all alike, so only their identities tell them apart.
    for folder in ["disc1/", "disc2/", "spare/disc1/", ""] {
      write_file("{folder}03.raw", padded_raw.bytes)
    }

    command = "--from 24 --bits 16 --rate 10 {track} {option}"
    by_name = run_command("{command} 03.raw 0.2s -o by_name")
    expect by_name.stdout.contains("fades dithered")

    outcome = run_command("{command} {faded} 0.2s -o out")
    if faded_disc == disc {
      expect outcome == by_name
      expect read_file_bytes("out/03.raw") == read_file_bytes("by_name/03.raw")
    } else {
      expect outcome == refused(2, "{faded}: it has a fade, but isn't one of the tracks")
      expect read_file_bytes("out/03.raw") is none
    }
  })
}
