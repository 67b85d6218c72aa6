# Notes

## Open questions
There are none.

## Rules that must always hold
1. A segment's scripts never take longer than the time that its sponsor's message leaves, and nor do the seconds that it holds. Each script counts its introduction once, and is rounded up to whole seconds.
2. Only a producer can put wording in a script, and it's exactly the wording that its author wrote and the producer saw. So an edit isn't in the script until it's approved again.
3. Only its author can change or remove a line. Only the listener who ordered a greeting can change its introduction, its phone number or its code.
4. A greeting is in one script at most, in its own segment, and none of its lines is there twice. A canceled greeting or a removed line is in none, apart from an introduction that's left behind for the orders that shared it.
5. A script that's marked as read doesn't change.
6. Only a producer can list, change or delete a segment, mark a script as read, tick an order as paid, or say how to pay.
7. Each person sees only what the table below gives them.
8. Putting spaces around a sign or an emoji that parts words, or around "&" or "+", never changes a script's seconds.
9. A greeting is only put under an introduction for its own occasion. So an edit that changes a shared script's occasion can't be approved until the others are separated.
10. A greeting that follows another's introduction, shared or left behind, shows "Not approved yet" while none of its lines is in the script, and never becomes "Read on air". Marking the script separates it, so that it's like one that was never approved, and a script with no greeting left goes. Undoing the mark joins nothing again.
11. No addition or change makes two segments overlap that didn't before.
12. A move that's refused changes nothing, so the greeting keeps its approval and its seconds.
13. A greeting never has more words approved than booked, and wording that fits its booking is never refused for lack of airtime.
14. A greeting's cost changes only when its host or a producer changes its booking.
15. Only a producer sets, changes or removes a sponsor's message, and that changes no greeting's wording, approval, booking or cost.
16. An order books the number in "Words to book", and the seconds and cost beside its button are for that number.
17. A host is never told that wording can't be approved when it can.
18. Only a producer can move a booking that's priced at ₦0 to a segment with a price, even from another that has one, or raise it while its segment has a price. It stays free. Its host is told to ask the station, and can still lower it.

| Who | Sees | Does |
|-|-|-|
| A visitor | The sign-in form | Joins as a listener |
| A listener | Coming segments, with the price and the free seconds of each | Orders a greeting |
| A listener with a greeting's code | Its introduction, segment and script, its words booked and to spare, and who ordered it | Adds one line, with their names |
| A relative, who has added a line | The same, who else has added one, and their own line with the producer's note on it | Edits or removes their own line |
| The host, who ordered it | The same, and its code, phone number, cost and payment, and the note on its introduction | Edits the introduction and their own line, changes the code or the booking, moves or cancels the greeting |
| A producer | Every greeting, line, phone number, payment and sponsor's message, and everyone's email address. Not the codes | Rules 6 and 15. Approves wording or sends it back, joins greetings, orders the scripts, changes a booking, moves or cancels a greeting, invites or disables a listener |
| An admin | As a producer | As a producer, and gives out roles |

## Other rules

### Segments
- All times are Nigerian (WAT), wherever the reader is.
- A segment lasts from 1 second to 3 hours. It has its own reading speed, from 60 to 300 words a minute, and its own price per word, in whole naira from 0 to 10,000. It can't be listed for, or moved to, a time that has passed.
- A segment lasts from its start for its length, even past midnight, and another may start as it ends. Adding, moving or lengthening one is refused if it would then overlap another, and the refusal names the earliest. Several mornings are added all or none.
- The form for a new segment suggests the one that was added last, with its speed, price and sponsor's message, on the first day from tomorrow where it would overlap nothing. It keeps all that it opened with until its own user changes that, even if the day is taken meanwhile.
- A segment can't be shortened or slowed so far that its holds and its sponsor's message wouldn't fit, and can't be deleted while it has greetings.
- Seconds that nothing holds are free, and those that no script takes are left. Listeners see only the free ones, and producers see both.

### Sponsors' messages
- A sponsor's message has up to 300 characters. A blank one means none, and any other has to have a word in it. Several mornings each get their own copy. It can be changed at any time, even on air.
- The message holds its own seconds, rounded up, which are neither free nor left. One that needs more than are free, counting those of the message that it replaces, is refused, and the refusal says by how many.
- The running order and the on-air screen show the message last, as typed. It needs no approval, and can't be reordered, joined or marked as read. So its seconds always count in the time to go, but it isn't in the counts of scripts and of those read. No family pays for it.

### Words
- A word is a run of letters and digits, in any alphabet, with their accents and tone marks. An apostrophe between two letters, straight or curled either way, doesn't part a word. Nor does an invisible joiner or a soft hyphen.
- "&" and "+" are one word each. Any other sign, and any emoji, parts words as a space does and takes no time, so "mother-in-law" is three, and "1,000" and "10:30" are two each. A digit on a key, such as 7️⃣, is an emoji.
- A name or a message with no word in it is refused, and its author is told that it needs one.
- A script shows the wording as it was typed. A town with no word in it, such as a flag, is shown without "in". A town, a detail or a hint that's only dashes, dots or the like is left out.
- A hint on how to say a name isn't read out, and takes no time.

### Orders
- The order form offers every coming segment, with its free seconds. What's typed stays when another is chosen, and also if the chosen one starts or is deleted.
- An order books a whole number of words, which is at least what its introduction and its host's line need. The form suggests that number until one is typed, which then stays whatever the wording needs. After a reload it may go back to suggesting, and its cost does too.
- A second order from one host for the same occasion and name in a segment is refused, and so is a host's move that would make one. A producer's move, even of their own greeting, isn't checked for that, and nor is an edit.
- Two names are the same if they have the same words in the same order, whatever their capitals, their kind of apostrophe, and the spaces, signs or emoji around the words. Accents tell names apart. So do "&" and "+", which are words, and an apostrophe inside a word, as in "Sa'id" and "Said".
- One account can place 100 orders in any 24 hours, counting those that it cancels. That goes for producers too. A move doesn't count.
- A listener with money to pay on three greetings that they ordered, in segments that haven't started, can't order another. A producer can, and a move isn't refused for it. A ₦0 booking has nothing to pay.
- Changing a code stops the old one. Relatives who have added a line keep it.

### Bookings
- A booking holds the seconds that its words take at the segment's speed, rounded up, until it's canceled or moved, even once it's read. Approved wording that no booking covers holds its own seconds, rounded up once for each script.
- A listener can book up to 150 words, and can lower a larger booking. A producer can book more.
- A host can change a booking until the segment starts, and a producer until the script is read. Nobody can once it's read, even early, or canceled. It can't go below the approved words, or below one.
- An order, a larger booking or anyone's move is refused if the holds wouldn't fit, and the refusal says by how many seconds. For an order or a move, it says to book fewer words, to shorten the wording, or both, whichever doesn't fit. A move is told to do both if even its approved words don't fit.
- A greeting from before bookings has no booking and no cost, so rule 18 doesn't apply to it. It holds only its approved wording, and an approval of it needs free seconds.

### Wording and approval
- Orders, new lines and edits close when the segment starts. Removing a line, moving and canceling stay open until the script is read.
- While an edit waits, the wording that was approved before stays in the script. To get a line out at once, its author removes it. The host's own line can't be removed, so they cancel the greeting instead.
- A greeting's approved words are those of its own lines in the script, and of the introduction if that's its own. An approval that would go beyond the booking is refused, and the refusal says by how many words.
- Approval needs no payment. The producer sees an order's tick when approving, and decides.
- Wording that's sent back comes with a note, and waits again once its author saves it. If the script had that wording, it's taken out. If it's an edit, the producer chooses whether the earlier wording goes too.
- A producer can mark a script as read early, as for a recorded show, and can undo the mark.
- A greeting that isn't marked as read by midnight shows as not read, even if its segment is still on air, and can still be marked or moved.

### Warnings
- Wording that's over the booking can be saved, and the form warns its author. Their greeting's page keeps the warning for as long as it's true, even if the wording is sent back, until the greeting is read or canceled.
- A relative's warning counts what's approved and an introduction that has to be approved first, but never someone else's waiting line.
- A host's warning counts their introduction and their line, each as last saved or as typed in that form, and their relatives' approved lines. It leaves out their introduction while they're joined to another order, but not once that has left and theirs is next. It comes exactly when that count is over the booking, and says by how many words. If the introduction and the line both need approval, it's under both, and says that they can't both be approved. If only one does, it's under that one, and the other's form names it.

### Joins
- Only a producer joins orders, and only in the same segment. The app just points out names that look alike. A greeting takes along any that share its script, and each keeps its own host, code, booking and payment.
- Joined orders share the first one's introduction. Its card names the others, since approving an edit of it or taking it out does the same for them. Their hosts can change their phone number and their line, but have to ask the station to separate them before they change their own introduction.
- If the first order is canceled or moved, its introduction is left behind, and whoever cancels or moves a greeting is told so first. It counts against nobody's booking, and stays until the next order's is approved. That one waits for approval however it's worded, and has to fit its own booking.

### Moving and canceling
- A booking moves with its greeting, whose wording has to be approved again in the new segment.
- A producer's move needs room only for the booking, if there is one. A host's also needs free seconds for their introduction and own line as last saved, though it then holds only its booking.
- Once its segment has started, only a producer can move a greeting that shows "Ready for air", and its host is told to ask the station. They can still cancel it, and can move it once it shows "Not read".
- A canceled greeting stays on its family's list and on the list of orders, with its cost and its tick for payment, and can't be brought back.

### Payments
- A greeting costs its booked words times the price that its segment had when the order arrived, wherever it moves.
- Ticking "Paid" records the cost on the producer's screen, even if that has just changed, and unticking clears it. While the cost differs from that, the box is empty beside "₦400 to pay" or "₦300 overpaid", and ticking it settles the difference.
- Payments lists an order as unpaid if it has money to pay, or isn't ticked at all, even if it costs nothing.
- A search in Payments is split at its spaces, and finds the orders that match every part. A part matches if it's in the celebrant's name, the host's name or the phone number as it was typed. A part that has digits, and no signs but + - . ( and ), also matches by its digits alone, however the order's number was punctuated, and whether either begins with 0, 234, +234, 00234 or +234 (0).
