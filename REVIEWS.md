# Reviews

## 2027-01-09, at bfbc6b1
I ran the built program against a pretend directory and mailbox servers, and found three bugs.

### Bugs
**1. A storm that's being held delays small mail by over a minute if the mailbox server is slow.**
- *Input.* The config has its defaults and one server, which takes 1 s for each request. all@co has 2,000 people. 300 people each reply with `To: p0@co`, `Cc: all@co` and `References: <root@co>`. Six seconds after the worker starts, when inbox/ and queue/ are empty, three more messages arrive: a reply in that thread to p999@co alone, an unrelated note to p997@co, and an unrelated message to all@co.
- *Right answer.* The reply and the note arrive within a few seconds. SPEC.md says that ordinary mail keeps moving, and that a hold never blocks a small reply. So do rules 7 and 9 in NOTES.md, neither of whose two limits applies, and its line that "a backlog doesn't keep new mail waiting".
- *What it did.* The reply and the note each took **75 s**, while the message to all 2,000 was finished in 4 s. With `max_deliveries` 0 and replies arriving at ten a second, the wait was 68 s after 300 replies and 136 s after 600. After 300 it was 27 s with a server that takes 0.5 s, and 43 s if the replies named nobody. With no storm it's 1.1 s.

**2. One reply's failing list stops every other reply in its release.**
- *Input.* `small_audience` is 3 and `max_deliveries` is 0. Five replies to all@co, which has 100 people, are held. Only the fifth is also to the list bad@co. The directory then begins to answer 500 for bad@co alone, and the worker is restarted, so that it has no earlier answer. Run `release THREAD --all`, without `--combine`.
- *Right answer.* The first four go out, as they do if the fifth is released by a command of its own, even an earlier one. Rule 8 says "Somebody else's slow list doesn't delay my mail". README.md's exception is for waiting one's turn in a thread, and nothing is ahead of this release.
- *What it did.* It printed `released 5 replies`, and nobody got any of them in two minutes. They all went once bad@co was mended. Meanwhile `held` said `0 waiting`, and `discard` refused the fifth, so the moderator could neither see the four nor free them.

**3. A binary body is damaged without warning.** This needs a relay that passes on unencoded binary, which few do.
- *Input.* A message to one person, with CR LF line ends in its header, `Content-Type: application/octet-stream` and `Content-Transfer-Encoding: binary`. Its body is `89 50 4E 47 0D 0A 1A 0A 00 0A 0D`, which begins as every PNG does.
- *Right answer.* The same bytes arrive. README.md says that the body is kept, and NOTES.md knows of `binary` parts.
- *What it did.* It delivered `89 50 4E 47 0D 0A 1A 0D 0A 00 0D 0A 0D`, with a CR before each lone LF.

### For the owner to decide
README.md or NOTES.md allows each of these but the last. I saw them all, and each could hurt someone.
- **A hidden person can be revealed.** With `Bcc:` a list or an alias, a relay's `Received: by x for <p50@co>` went to everyone, though p50 had only a hidden copy.
- **One malformed address loses the message for everyone, and its sender isn't told.** `To: p2@co, Lee, Ann <p3@co>` reached nobody. Nor did `To: p2@co, p3@[IPv6:::1]`, which is valid, or the obsolete forms `p2(c)@co` and `<@relay:p2@co>`. A server's 400 also gave up 100 people, with no word to the sender.
- **A named person can miss a released reply.** Their early copy was refused with 422. Their mailbox then worked again, and the release reached the other 99 but not them.
- **A named person doesn't always get a held reply "right then".** They waited 19 s behind another reply's slow list. If the lookup of the reply's sender, or of another of its lists, keeps failing, they get nothing, and `held` doesn't list it.
- **Second copies.** A relay's retry that differed in `X-Spam-Status` arrived twice. So did a held reply whose named person had a new main address by its release.
- **`--combine` can fill the disk.** 300 replies of 50 KB that each named someone different, 16 MB in all, made 2.4 GB in outbox/.
- **`--saying` can choose a useful reply for what it quotes.** "remove me" chose "The mug is in room 4", which quoted it below `*From:* Bo`. It missed an HTML reply that did say it.
- **A reply can pass a hold.** One that named only an unknown message reached all 2,000.
- **Sixteen messages with eight slow addresses each delay new mail.** A note waited 19 s for their 20 s lookups.
- **A symbolic link in inbox/ stays there,** undelivered, and nothing is logged.

### What held up
- Four storms of 150 replies, each with 25 kills or stops, relays' retries, 503s, a closed mailbox, and two moderators releasing at once, combined or not. Everyone with an open mailbox got each reply once, no sender was told twice, there was one alert, no Bcc address was seen, and no combined message was too large.
- A spool that the previous version wrote, a second worker, redirects, errors that quote a hidden address, an empty list, an empty file and odd file names.
- A message of 300 MB with two closed mailboxes, one with 50,000 Bcc addresses, and about 20 odd MIME bodies.

I didn't try power cuts, a full disk, or what's forgotten after a week.

### What's called proved
In a scratch copy I made these nine slips together, and all 196 claims were still proved. README.md now calls those jobs only tested.
- A new message's lookups leave out Bcc, and so do a release's.
- Only a letter's first batch is saved, and only a job's first file is synced.
- The brake is given a `small_audience` of 0, and its window is read as seconds.
- Every reply in a release is grouped as if it were the first.
- `discard` drops every waiting reply, whichever were chosen.
- The sweep deletes the copies of the replies that it should keep.
