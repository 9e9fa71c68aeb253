// What the command does to the samples: the plain version's, at any block size.
import server/scenarios { CommandResult, read_file_bytes, run_command, write_file }
import /test/albums
import /test/plain
import ../main { files_of, fine_raw, gapped_raw, padded_raw, stored, with_files }

type SmallBlock = Int where 1 <= it <= 40

fn expect_plain_files(made_up: plain.Album, block: Int) {
  with_files(files_of(made_up), () => {
    outcome = run_command("{albums.arguments(made_up).join(" ")} --block {block} -o out")
    if made_up.too_loud_track() is some(index) {
      expect outcome.exit_code == 2 and read_file_bytes("out/{albums.name(0)}") is none
      expect outcome.stderr.starts_with("fewerbits: {albums.name(index)}: it could clip")
      return
    }

    expect outcome.exit_code == 0
    for index, wanted in albums.finished_files(made_up) {
      expect read_file_bytes("out/{albums.name(index)}") == wanted
    }
  })
}

test "raw tracks get the plain version's samples" (seed: u64, block: SmallBlock) with scenarios {
  expect_plain_files(albums.make(seed, max_passage_frames: 12), block)
}

test "WAVs get the plain version's samples, and keep their other chunks" (
  seed: u64,
  block: SmallBlock,
) with scenarios {
  expect_plain_files(albums.make_mixed(seed, max_passage_frames: 12), block)
}

test "a typed gain gives the plain version's tracks, unless it could clip" (
  seed: u64,
  block: SmallBlock,
) with scenarios {
  expect_plain_files(albums.with_gain(albums.make_mixed(seed, max_passage_frames: 12)), block)
}

test "with no seed, any gain gives the plain version's tracks" (seed: u64, block: SmallBlock)
    with scenarios {
  made_up = albums.without_seed(albums.make_mixed(seed, max_passage_frames: 12))
  expect_plain_files(if each(false, true) { albums.with_gain(made_up) } else { made_up }, block)
}

test "a block can be of any length" with scenarios {
  with_files([fine_raw], () => {
    command = "--from 24 --bits 16 fine.raw"
    expect run_command("{command} -o usual").exit_code == 0
    expect run_command("{command} -o out --block {Int.max_value()}").exit_code == 0
    expect read_file_bytes("out/fine.raw") == read_file_bytes("usual/fine.raw")
  })
}

test "a track that fits keeps its samples, beside one that's dithered" with scenarios {
  with_files([fine_raw, padded_raw], () => {
    write_file("empty.raw", [])
    expect run_command("--from 24 --bits 16 -o out fine.raw old/padded.raw empty.raw").exit_code
      == 0
    expect read_file_bytes("out/padded.raw") == stored(16, [32_767, -32_768, 1, 0])
    expect read_file_bytes("out/fine.raw")?.size == 6 * 2
    expect read_file_bytes("out/empty.raw")?.size == 0

    expect run_command("--from 24 --bits 24 -o same fine.raw").exit_code == 0
    expect read_file_bytes("same/fine.raw") == fine_raw.bytes
  })
}

test "silence stays silent, although the album is turned down" with scenarios {
  with_files([], () => {
    music = List.filled(400, 8_388_607)
    write_file("gap.raw", stored(24, [0, 0] + music + List.filled(2 * 441, 0) + music))
    write_file("hush.raw", stored(24, List.filled(100, 0)))
    expect run_command("--from 24 --bits 16 -o out gap.raw hush.raw").exit_code == 0

    levels = plain.decode(read_file_bytes("out/gap.raw") else [], 16)
    expect levels.size == 1684
    for i, level in levels {
      expect if i < 2 or 402 <= i < 1284 { level == 0 } else { level >= 32_765 * 65_536 }
    }

    expect read_file_bytes("out/hush.raw") == List.filled(200, u8(0))
  })
}

test "10 ms of silence is a gap and 9 ms isn't, even in blocks of one frame" with scenarios {
  with_files([gapped_raw], () => {
    layout = "--from 16 --channels 1 --rate 1000"
    expect run_command("{layout} --bits 12 --block 1 --out small take.raw") == CommandResult {
      stdout: """
        Gain: 0 dB
        track     frames  bits        peak         gaps  result     RMS error  worst error
        take.raw      25    16  -7.01 dBFS  1 (0.010 s)  dithered  -71.4 dBFS     1.06 LSB

        """,
    }
  })
}
