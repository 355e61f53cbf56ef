// These tests run the real main on releases with --combine.
import server/scenarios { Peers, wait, write_file }
import ../test_helpers/machine { brake, post, with_worker }
import ../test_helpers/recording_company {
  RecordingCompany, arrives, config, max_combined_bytes, readers_in, readers_of,
}
import ../test_helpers/small_storm { everyone, hold_two, reply_all }

with scenarios, Peers = RecordingCompany {}

test "a combined message shows each person only the replies that were sent to them" {
  with_worker(config(), () => {
    (thread, _, _) = hold_two()
    before = Peers.letters.size
    expect brake("release {thread} --all --combine").stdout == "released 2 replies\n"
    expect arrives("third", "{everyone} gus") and arrives("fourth", "cy di ed flo hal")

    sent = Peers.letters[before..]
    expect readers_in(sent, "") == "{everyone} gus"
    expect readers_in(sent, "Subject: 2 replies: Lunch") == "cy di ed flo"
    expect sent.all(letter => not letter.text.contains("gus"))
  })
}

test "a release that's too large for one message makes several" {
  with_worker(config(), () => {
    (thread, _, _) = hold_two()
    for id in ["fifth", "sixth"] {
      post(id, "ed", "To: all@co\nReferences: <oops@co>\nX-Padding: {"x".repeat(100)}")
      wait(1s)
    }

    expect brake("release {thread} --all --combine").exit_code == 0
    expect arrives("fifth", everyone) and arrives("sixth", everyone)
    expect readers_of("Subject: 3 replies") == "cy di ed flo"
    expect readers_of("Subject: 2 replies") == "ann bo"
  })
}

test "each part of a large release is filled before the next is begun" {
  with_worker(config(), () => {
    (thread, _, _) = hold_two()
    expect brake("discard {thread} --all").exit_code == 0
    for n in 0..6 {
      post("big{n}", "ed", "To: eng@co\nReferences: <oops@co>\nX-Padding: {"x".repeat(100)}")
      wait(1s)
    }

    expect brake("release {thread} --all --combine").exit_code == 0
    expect [0, 1, 2, 3, 4, 5].all(n => arrives("big{n}", "cy di ed flo"))
    expect Peers.letters.count(letter => letter.text.contains("Subject: 2 replies")) == 3 * 4
  })
}

fn combined_letters_fit() -> Bool {
  combined = Peers.letters.filter(letter => letter.text.contains("multipart/digest"))
  combined.all(letter => letter.text.size <= max_combined_bytes)
}

test "a combined message is within its size limit as it's delivered" {
  with_worker(config(), () => {
    (thread, _, _) = hold_two()
    for n in 0..8 { reply_all("more{n}", "ed") }
    wait(2s)
    expect brake("release {thread} --all --combine").exit_code == 0
    expect arrives("more7", everyone) and combined_letters_fit()
  })
}

data Shape { subject: u8, blank_lines: u8, is_to_all: Bool }
type Shapes = List<Shape> where it.size <= 6

test "whatever the replies are like, each is released once, and no combined message is too large" (
  shapes: Shapes,
) {
  set_time_limit(120s)
  with_worker(config(), () => {
    (thread, _, _) = hold_two()
    for n, shape in shapes {
      write_file(
        "mail/inbox/shape{n}",
        """
          From: ed@co
          To: {if shape.is_to_all { "all" } else { "legal" }}@co
          Subject: {"s".repeat(shape.subject)}
          Message-ID: <shape{n}@co>
          References: <oops@co>

          [shape{n}]{"\n".repeat(shape.blank_lines)}
          """,
      )
    }

    wait(2s)
    expect brake("release {thread} --all --combine").exit_code == 0
    for n, shape in shapes {
      expect arrives("shape{n}", if shape.is_to_all { everyone } else { "flo gus hal ivy" })
    }

    expect arrives("fourth", "cy di ed flo hal") and combined_letters_fit()
  })
}
