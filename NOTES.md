# Notes

## Open questions
None.

## Rules that must always hold
README.md gives the known faults and limits, where the program falls short of one of these.

1. **One copy.** If the directory answers each of my addresses sooner or later, I get a message or a released reply once. That holds however many lists lead to me and however long they took, if a relay retries, if my batch is sent again or in halves, if I got it by name before its release, and whenever the worker is stopped, whatever it then finds.
2. **Hidden recipients.** Bcc and a relay's delivery fields never tell me who got a hidden copy, and nor does a Received field that spells out a Bcc address. One that names someone who's hidden by a list or an alias can. A combined message shows me only the replies that were sent to me.
3. **Small replies.** A small reply is never held, whatever has happened in its thread.
4. **Holds.** Once a thread has run away, its broad replies wait until a moderator says otherwise or the hold lapses. If one names me and only a few others, and isn't automatic, I get it without a moderator, even if the worker is killed. If it doesn't name me, it reaches me only if it's released.
5. **Being told.** If replies that I wrote are held, I'm told once for that thread. An automatic reply gets no explanation, and doesn't use mine up. As moderator I get one alert for each hold, even if the worker is killed.
6. **Nothing is lost.** A message that the worker has taken, or a reply that has been released, is never lost to a stop, a power failure or a server that's down. Somebody else's closed mailbox or damaged entry doesn't cost me my mail, if the directory's answer can be read at all.
7. **Other mail keeps moving.** A storm, a slow list or a dead mailbox server doesn't stop other mail, and nor does a moderator's command that's reading replies. Somebody else's slow list doesn't delay mine, even in my own thread or release, and even after a stop, unless our replies are combined. My small mail waits neither for its thread's storm nor for any storm's explanations and named copies, and those arrive however much other mail there is. The inbox's order and the 128 open questions limit this, as README.md describes.
8. **Filters.** A filter releases or discards just the waiting replies that `held` would list with it, and never one that only quotes the text in a way that README.md lists.
9. **Combined messages.** A combined release doesn't need a copy of the replies on disk for each person, except in refused/. A batch that's tried again has the same message under its key.

## Other rules
Messages
- Spaces inside a message's id don't count, and a field may leave out the angle brackets around all of its ids.
- A reply's thread is chosen when it arrives, from all the messages that it names. It joins that of the earliest one that's known here, unless only another's has run away. Once a missing message has arrived, later replies below it join its thread. But they stay in the thread that had formed below it if only that one has run away.
- A reply that reuses an earlier reply's Message-ID joins that one's thread only if it names it too. Replies to that id follow the earlier reply.
- A reply to an explanation or a combined message joins the thread that it came from.
- Mail may be delivered in another order than it arrived. Mail that has waited over two seconds gets every other turn, and new mail gets the rest, so a backlog doesn't keep new mail waiting.
- Addresses are compared without regard to ASCII case. A sender who's on a list gets their own message.
- A message goes to rejected/ if it's malformed, lacks a required field, has Resent- fields or reaches nobody, unless it was let through to someone before a restart. An unknown address in any other message is logged and skipped, and the log names it only if it's in To or Cc.

Holding
- The reply that takes a thread past its limit still goes out, however large its list. Of broad replies that are waiting for the directory together, any may be the ones that get through.
- Small replies count toward a thread's growth. Released ones, the copies that named people get of held ones, and explanations don't.
- Whom a held reply is let through to is settled when it's first held. A later change in the directory or the config neither adds anyone nor takes anyone away.
- A sender isn't told again after a thread is reopened. One who isn't a person in the directory isn't told at all.
- A reply that's to be held waits for its sender's lookup, unless it reaches the sender. No other message does.
- An alert goes to whoever the moderator's address leads to when it's sent, even if the thread has been reopened by then. One that reaches nobody isn't tried again.
- The first word of an Auto-Submitted field ends at a space, a semicolon or a parenthesis. An empty field makes a reply automatic, and so does any one of several that isn't `no`.
- Releasing or discarding replies doesn't lift the hold, and reopening a thread doesn't release them.
- A released reply goes to the people who are on its lists once it has been released, or to rejected/ if there's nobody. It leaves out those that it was let through to, even if their server has yet to take that copy. If that leaves no one, nothing is sent or rejected.
- A combined message has its replies in the order that they arrived. Someone who was sent only one of them gets it as it was written.
- No combined message has more than `max_combined_bytes` as it's delivered, before base64. A larger release makes several, and a reply that's too large to join another goes as it was written.
- A message is forgotten a week after it was passed or held, unless it's still waiting, or it began a hold whose alert is. A thread, with its hold and its explanations, is forgotten along with its last message. Until then, a reply to any of its messages still joins it.

Words and filters
- An attachment is a part whose Content-Disposition is `attachment`, with all that's inside it. A part of a multipart/digest that has no Content-Type is an enclosed message.
- A part can't be decoded if its base64 or quoted-printable is damaged, or it names any other encoding but 7bit, 8bit or binary. No later part is tried.
- A charset's name is compared without regard to case, and other names for it, such as `latin1`, count as anything else.
- A line ends at a CR, an LF or both. A byte order mark at the start isn't part of the words.
- A listing's 72 characters are Unicode code points.
- `held THREAD` prints its first line even for an open thread with nothing waiting, which plain `held` leaves out.
- `--from` takes the sender's main address, and not an alias. If it's repeated, the last one counts.
- A filter chooses among the replies that were waiting when the command began, and leaves out any that another moderator has decided since.

Other servers
- The directory's answers may be up to 256 MB.
- A message or a release keeps the answers that it has for as long as it waits for the rest, so it can go to someone who has left a list meanwhile. After a restart it starts afresh.
- A failed batch is tried for as long as it takes, at most five minutes apart. Each try may take a minute.
- The log has one line for each failed lookup, which names the oldest job that's waiting for it.
- A batch for a server that isn't in the config waits until the worker is started with one that has it.
- Nothing empties refused/ or rejected/.
