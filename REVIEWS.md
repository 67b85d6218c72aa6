# Reviews

Of the bugs below, only 4 and 8 are still open.

## 2027-01-09, after sponsors' messages

**Tried in scenes, some of them in Chromium:** changing earlier fields of the order form, a reload, Back and a lost reply; double presses; a segment that's deleted while it's chosen for a move; joining and then canceling; edits with markup and blank lines; mistyped codes; a late tick and a restart; moves during the show and after midnight; printing; and the store from before bookings.

**Tried on the built server:** a year of mornings with 5,600 approved orders, a full 3-hour segment and a greeting with 60 relatives, where no query took 0.1 s. Nothing was lost to `kill -9`. Twenty orders at once didn't oversell a segment, a visitor and a stranger were refused, and no listener was sent a sponsor's message.

No case broke one of the 17 rules in NOTES.md that must always hold.

In each case below, a segment is read at 60 words a minute and costs ₦100 a word. An order is for "Mama Ngozi" (5 words), from its host's first name with the message "Long life" (4 words), and books 9 words.

### Bugs, worst first

**1. The order form shows one cost, and orders at another.**
- Input: Ada fills in the form, and types 10 in "Words to book". She goes back to her message, and types " and good health to you and all your children" at its end. She presses "Order this greeting".
- Right answer: the field keeps her 10, since NOTES.md says that the form only suggests a number "until another is typed". The order is then refused, as needing 18 words. In any case, the cost above the button is what she'll owe.
- What it did: the field changed by itself to 18, while the line above the button still said "Holds 10 seconds · costs ₦1,000". The order was placed for 18 words, at **₦1,800**.
- It goes the other way too. Bola types 15, to leave room for a relative. He lengthens his message to "Long life and good health to you always", and then puts "Long life" back. The form said "Holds 15 seconds · costs ₦1,500", but booked 9 words, with none for the relative.
- Both were seen in Chromium. It happens once the wording has, at any moment, needed just the number that was typed.

**2. An introduction that's left behind can't be replaced by the next one if they're worded alike, so its seconds are held twice.**
- Input: in a segment of 18 seconds, Ada's order is approved, Bola's is joined to it, and his line is approved. Ada cancels. Chidi then orders.
- Right answer: the producer can approve Bola's own introduction, since NOTES.md says that Ada's only "stays until the next one's is approved". His booking covers it, so 9 seconds are then free, and Chidi's order fits.
- What it did: the desk showed Bola's introduction as "In the script", with no Approve button and nothing to review. Yet it wasn't counted as his: he had "5 to spare", and only 4 seconds were free. Chidi was refused, as "5 too few". Approving it by a direct call to the server freed the 5 seconds, and an order of 9 words was then accepted.
- If Bola's line hasn't been approved, his page says "Not approved yet" above an introduction of his that's "In the script".

**3. A host is told that an introduction can't be approved, when it can.**
- Input: Ada orders, and edits her line to "Long life and good health". The producer approves her introduction alone. She shortens that to "Mama", and opens her greeting.
- Right answer: only her line has a warning. The introduction is 4 words in a booking of 9, and NOTES.md says that a warning stays "for as long as it's true".
- What it did: under the introduction it said "That's 2 words over the booking. It can't be approved until it's shorter or more words are booked." The producer pressed its Approve button, and it went into the script. Her first introduction had the same false warning, as 3 words over.

**4. Payments misses a phone number that has a slash or a comma.**
- Input: an order has the number "0803 555 0142". The producer searches for "0803/555/0142", or for "08035550142," as it might be pasted from a bank's message.
- Right answer: that order, since NOTES.md says that a number finds it "however either is spaced or punctuated".
- What it did: it found nothing, though "0803-555-0142" did find it.

### For the owner to decide
Each of these was seen. They follow NOTES.md or README.md, but could hurt someone.

- **A price that rises as an order is sent is charged without asking.** Dayo pressed Order beside "costs ₦900", the price went up to ₦1,000 a word before it arrived, and he owed ₦9,000.
- **Undoing a mistaken tick forgets an earlier payment.** Ada paid ₦900, and raised her booking to ₦1,300. The producer ticked it by mistake, and unticked it. "₦400 to pay" was gone, and she's down as having paid nothing. The page can't record ₦900 again at that cost.
- **A canceled greeting can still ask for money.** One with ₦1,300 paid was raised to ₦2,000 and canceled. Its host's page and Payments both said "₦700 to pay".
- **A relative's line can use up the host's words.** Before Bola's order was approved, Chidi added 4 words to it, and wasn't warned. The producer approved the introduction and Chidi's line, so Bola's own no longer fit. It was "Read on air" for ₦900 without his name.
- **A ₦0 booking can grow for nothing in a priced segment.** The producer moved one of 9 words there, and its host raised it to 150, still at ₦0. This is an open question in NOTES.md.
- **One listener can hold all of a ₦0 segment.** Four orders of 150 words took all 600 seconds, with nothing approved. The form for a station's first segment suggests ₦0.
- **A sold-out segment refuses a sponsor's message,** even if its orders are all unpaid and unapproved. This is the other open question.
- **Joining shows each family's approved wording to the other, and to anyone with either code.** A stranger with Bola's code saw Ada's line before the show.

## 2027-01-09, a second look at the same code

The bugs above are still open. This review looked where that one didn't, and its cases use the same segment and order.

**Tried in scenes:** an invited person who joins or asks for a reset link; a producer who tries to change other staff; demoting and disabling someone whose screen is open; two people in the same dialog; wording that changes under Approve and Send back; two edits that only fit together; a tick while offline; and paging through earlier segments.

**Tried in Chromium, on the built server:** double clicks where the next row slides under the pointer; odd numbers in the order form, and odd addresses; sponsors' messages of 300 characters with emoji and line breaks; and nine screens on a phone, with very long names. A desk with 300 orders took 0.4 s for each approval, and one with 900 took 3 s. The server wouldn't start on a journal that was cut short, or on a folder that another was using.

No case broke one of the 17 rules that must always hold.

### Bugs, worst first

**5. The form for a new segment swaps its sponsor's message while it's open.**
- Input: the last segment has "Drink Zobo Fresh". A producer opens "New segment", which suggests that, and types 5 in "Mornings in a row". Another producer then adds a segment on another day, at ₦500 a word, with "Bank with Unity". The first presses Add.
- Right answer: five mornings with "Drink Zobo Fresh". NOTES.md says that a new segment "starts with" the last one's message, and the producer had accepted it. Otherwise the form should say that it has changed, as "Change timing" does.
- What it did: the field changed by itself, with no notice, while the time and the price stayed as they were. All five mornings were saved with **"Bank with Unity"**. If the other segment has no message, the field empties, and all five have none.
- It was seen in Chromium too. A message that the producer has typed stays.

**6. A repeated order is accepted if the name has an extra space.**
- Input: Ada orders for "Mama Ngozi". She fills in the form again for the same segment, with two spaces between "Mama" and "Ngozi".
- Right answer: "You've already ordered that greeting for this segment", as it says for a space at the end. NOTES.md refuses a second order "for the same occasion and name".
- What it did: it placed the order, so she holds 18 seconds and owes ₦1,800. "My greetings" and Payments each show two that look exactly alike. A no-break space does the same.

**7. A host who shortens their introduction to make room for their line is still told that it can't be approved.**
- Input: Ada books 11 words for "Mama Ngozi Eze Okafor", and is approved. She edits her message to "Long life and joy", and is rightly warned that it's 2 words over. So she shortens the name to "Mama Ngozi", which makes 11 words in all.
- Right answer: the warning goes. NOTES.md says that it stays "for as long as it's true", and counts "an introduction that has to be approved first".
- What it did: her line still said "That's 2 words over the booking. It can't be approved until it's shorter or more words are booked." That sends her to buy ₦200 of words that she doesn't need. The producer pressed "Approve both", and both went into the script.
- Bug 3 is the other way round, with the false warning on the introduction.

**8. Payments misses a phone number with spaces around its signs.**
- Input: an order has the number "0803 555 0142". The producer searches for "0803 - 555 - 0142", or for "+ 234 803 555 0142".
- Right answer: that order, as in bug 4.
- What it did: it found nothing. Unlike those in bug 4, these signs do work without the spaces.

### For the owner to decide
Each of these was seen. They follow NOTES.md or README.md, but could hurt someone.

- **A host can cancel on air, until the presenter marks the script.** Five minutes after her segment started, Ada canceled a greeting that was unpaid and not yet marked. Her page stopped asking for the ₦900, and said that it "won't be read", though she may just have heard it.
- **The next family can then be marked as read in her place.** Ada's script left the on-air screen with no notice, and Bola's button came up where hers had been. A press there, 1.5 seconds later, made his greeting "Read on air". The presenter can undo that, if they notice.
- **The limit of three unpaid greetings can be sidestepped.** Chidi held three of 150 words, unpaid and unapproved, and let their segment start. He ordered three more in a coming segment, and moved the first three there. That held all of its 900 seconds.
- **Changing a code doesn't put out a stranger who has used it.** Eve added a rude line with a leaked code. Ada changed the code, and the producer sent the line back. Eve still saw the script and the family's names, and put the same line back in "To review". Only disabling her account would stop that.
- **An edit that arrives during the producer's own save doesn't stop their next Approve.** On a slow connection, the producer ticked "Paid" while Ada changed her line to "Rude word". "Approve both" then put that in at the first press. It was on the screen by then, but at any other time that press is stopped, and they're told to check.
- **A segment that has been on air can be given a new day.** The producer changed yesterday's to next Tuesday, with no warning. Ada's page then said "Tuesday 9 March 2027, 7:00 am" beside "Read on air", six days early.
- **A hashtag is one word.** "#FemiWedsZainabThisSaturday2027" takes one second and costs ₦100. README.md gives that limit only for numbers and long names.
