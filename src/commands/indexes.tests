// Which saved indexes `solve` and `trials` accept, and which they refuse.
import server/scenarios { read_file_bytes, run_command, write_file }
import ../plain_index { PlainIndex }
import ../samples { sky_text, with_forged_shards }
import ../sky { Sky }
import ./helpers { refused, with_glimpse }

test "an index of version 1 still opens" with scenarios {
  with_glimpse(() => {
    write_file("older", PlainIndex.new(Sky.parse(sky_text(150, 1)), 5).first_version_file())
    expect run_command("solve sky older glimpse") == run_command("solve sky index glimpse")
    expect run_command("solve sky older glimpse --max-lookups 1").stdout
      .starts_with("still lost: gave up after 1 lookup (")
  })
}

test "solve refuses an index that's damaged or mismatched" with scenarios {
  with_glimpse(() => {
    expect run_command("solve sky sky glimpse") == refused("it isn't a pattern index")

    write_file("other", sky_text(150, 2))
    expect run_command("solve other index glimpse") == refused("it was built from a different sky")

    var damaged = read_file_bytes("index") else panic("it was just built")
    damaged[1000] ^= 4
    write_file("index", damaged)
    expect run_command("solve sky index glimpse") == refused("it's damaged")
  })
}

test "solve refuses another sky's index before it reads a bad glimpse" with scenarios {
  with_glimpse(() => {
    write_file("two", "10 20\n30 40\n")
    expect run_command("solve two index -", input: "not a glimpse\n")
      == refused("it was built from a different sky")
  })
}

test "solve refuses a damaged index, however little of it the glimpse needs" with scenarios {
  glimpse = each("fov 90\njitter 1\n5 5\n", "not a glimpse")
  with_glimpse(() => {
    var damaged = read_file_bytes("index") else panic("it was just built")
    damaged[damaged.size - 10] ^= 1
    write_file("index", damaged)
    write_file("other", sky_text(150, 2))
    for sky in ["sky", "other"] {
      expect run_command("solve {sky} index glimpse") == refused("it's damaged")
      expect run_command("solve {sky} index -", input: glimpse) == refused("it's damaged")
    }
  })
}

test "an index is refused if its patterns are moved, even with its checksums put right"
    with scenarios {
  command = each("solve sky index glimpse", "solve sky index -", "trials sky index --count 0")
  with_glimpse(() => {
    file = read_file_bytes("index") else panic("it was just built")
    write_file("index", with_forged_shards(file, samples.heap_up))
    expect run_command(command, input: "fov 90\njitter 1\n5 5\n") == refused("it's damaged")
  })
}

test "a craft is never called lost on an index that has even one pattern out of place"
    with scenarios {
  (command, code) = each(
    ("solve sky index specks", 1),
    ("solve sky index specks --max-lookups 1", 1),
    ("trials sky index --count 2 --fov 90 --missing 1 --specks 30", 0),
    ("trials sky index --count 2 --fov 90 --missing 1 --specks 30 --max-lookups 1", 0),
  )

  with_glimpse(() => {
    expect run_command("glimpse sky --fov 90 --missing 1 --specks 30 -o specks").exit_code == 0
    expect run_command(command).exit_code == code

    // The second pattern isn't in the sample, so a fix is still given.
    answer = run_command("solve sky index glimpse")
    file = read_file_bytes("index") else panic("it was just built")
    write_file("index", with_forged_shards(file, (layout, edit shard) => {
      shard[samples.buckets_size(layout) + 2] ^= 4
    }))

    expect run_command("solve sky index glimpse") == answer
    expect run_command(command) == refused("it's damaged")
  })
}
