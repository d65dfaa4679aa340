// A file that changes after its offer, during its rounds or before its check.
import file_details
import io
import sha256
import server/scenarios { main_host, read_file_bytes, remove_file, write_file }
import ./relay { fetch_disturbed_by, fetch_through_relay, second_block_lost }
import ./scene {
  backdate_map, bodies, contents, expect_failure, first_report, flip_unseen, map_size, report,
  request, send, start_download, with_server,
}
import ./wire { Digest }

with scenarios

type Update = overwrite | remove_and_create | rename_over

fn update_map(update: Update, edition: [u8]) {
  match update {
    :overwrite => write_file("maps/ridge", edition)
    :remove_and_create => {
      remove_file("maps/ridge")
      write_file("maps/ridge", edition)
    }
    :rename_over => {
      write_file("maps/next", edition)
      io.rename("maps/next", "maps/ridge")
    }
  }
}

type Turn = Int where 0 <= it <= 15

test "a first report is refused if the file has changed since its offer" {
  with_server(() => {
    backdate_map()
    offer = request("ridge")[0]
    write_file("maps/ridge", "x".repeat(each(0, 1, map_size)))
    backdate_map()
    expect first_report(offer) == [:refusal(:changed)]
  })
}

test "an empty file that's written after its offer isn't saved" {
  with_server(() => {
    write_file("maps/ridge", "")
    exit_code = fetch_through_relay([], message => {
      if message.body is :offer(_) { write_file("maps/ridge", "a new survey") }
    })

    expect exit_code == 1 and read_file_bytes("copy") is none
  })
}

test "a file that changes during a download is refused" {
  with_server(() => {
    token = start_download()
    write_file("maps/ridge", "x".repeat(each(1, map_size)))
    expect report(token, 1, 0b001) == [:refusal(:changed)]
  })
}

test "a file that's overwritten during a download is refused, though its size and time are kept" {
  with_server(() => {
    backdate_map()
    token = start_download()
    write_file("maps/ridge", "x".repeat(map_size))
    backdate_map()
    expect report(token, 1, 0b001) == [:refusal(:changed)]
  })
}

test "a file that's removed during a download is refused" {
  with_server(() => {
    token = start_download()
    main_host().edit_disk(disk => { _ = disk.files.swap_remove("maps/ridge") })
    expect report(token, 1, 0b001) == [:refusal(:not_found)]
  })
}

test "a download that fails partway saves nothing" {
  with_server(() => {
    exit_code = fetch_through_relay(second_block_lost, message => {
      if message.body is :round_end(_) { write_file("maps/ridge", "a new survey") }
    })

    expect exit_code == 1 and read_file_bytes("copy") is none
  })
}

test "new permissions, or a new hard link, count as a change" {
  is_linked = each(false, true)
  with_server(() => {
    write_file("maps/ridge", contents(4_000_000))
    expect_failure("the file changed during the download", () => fetch_disturbed_by(() => {
      if is_linked {
        file_details.make_hard_link("maps/ridge", "maps/twin")
      } else {
        file_details.chmod("maps/ridge", 0o444)
      }
    }))
  })
}

test "however and whenever a file is updated, one whole edition is saved, or nothing" {
  (update, keeps_time, moment) = (each(Update.all), each(false, true), each(0..10))
  next_edition = contents(map_size).reversed()
  with_server(() => {
    backdate_map()
    var count = 0
    exit_code = fetch_through_relay(second_block_lost, _ => {
      if count == moment {
        update_map(update, next_edition)
        if keeps_time { backdate_map() }
      }

      count += 1
    })

    saved = read_file_bytes("copy")
    expect count > moment
    expect if exit_code == 0 {
      saved == contents(map_size) or saved == next_edition
    } else {
      saved is none
    }
  })
}

test "each check reads the file afresh, for its own receiver alone" {
  with_server(() => {
    token = start_download()
    var map = contents(map_size)
    for _ in 0..2 {
      expect bodies(send("pilot", token, :check(0)))
        == [:digest(Digest { piece: 0, hash: sha256.sha256(map) })]
      flip_unseen(7)
      map[7] = ~map[7]
    }

    expect send("pilot", token, :check(each(1, 1 << 56))).is_empty()
    expect bodies(send("stranger", token, :check(0))) == [:refusal(:unknown_token)]
  })
}

test "a file that has grown, shrunk or gone by its check has changed" {
  with_server(() => {
    token = start_download()
    remove_file("maps/ridge")
    match each(0..4) {
      0 => write_file("maps/ridge", contents(map_size) + "x".bytes)
      1 => write_file("maps/ridge", "")
      2 => io.make_folders("maps/ridge")
      else => {}
    }

    expect bodies(send("pilot", token, :check(0))) == [:refusal(:changed)]
  })
}

test "whichever bytes change unseen, and whenever, only the file as it was after the last block is saved" (
  moment: Turn,
  places: [u16; 2],
) {
  with_server(() => {
    write_file("copy", "old")
    var count = 0, map = contents(map_size), after_last_block = List<List<u8>>()
    exit_code = fetch_through_relay(second_block_lost, message => {
      if message.body is :delivery(_) { after_last_block = [map] }
      if count == moment {
        for place in places {
          at = Int(place) % map_size
          flip_unseen(at)
          map[at] = ~map[at]
        }

        after_last_block.push(map)
      }

      count += 1
    })

    saved = read_file_bytes("copy") else panic("the copy is gone")
    expect if exit_code == 0 {
      after_last_block.has(saved)
    } else {
      exit_code == 1 and saved == "old".bytes and map != contents(map_size)
    }
  })
}
