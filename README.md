# Follow-Through

Follow-Through is a web app for setting and sitting exams that are one long calculation. It marks each step from the student's own earlier answers, so one slip costs marks only once.

An examiner writes a question in linked parts and opens it. Each student is dealt her own numbers and answers the parts in order. If she's stuck, she can give up a part's marks to see its value. When she has finished, they both see which answers were right, which followed from a slip and which were wrong.

## Your first exam
You need the `stet` command and Node 22.15 or later. Start the server in this folder, and wait until it says "Open http://127.0.0.1:8081". It saves what you do in data/, and Ctrl-C stops it.

    ADMIN_EMAIL=you@example.com ADMIN_PASSWORD=a-long-password stet run --watch

1. **Set the exam.** Open http://127.0.0.1:8081, and sign in as you@example.com with the password a-long-password. Press New exam, Start from an example, Save draft, Open to students and Open it.
2. **Join as a student.** Open the same address in a private window or another browser, and press Create an account. Enter ann@example.com, the name Ann and the password a-long-password, and press Join. No mail is sent, so the code is printed in the server's terminal, on the line after "Your code to join". Enter it, and press Join again.
3. **Start the paper.** As Ann, choose The school trip and press Start the exam. Her Pupils and Coach hire are under Your numbers.
4. **Make one slip, and carry on from it.** Type each answer below, and press Lock in answer. The first is wrong whichever numbers she has, since the tickets never cost over 750 euros.

| Part | What to answer | With 47 pupils and a coach at 340 | Verdict | Marks |
|-|-|-|-|-|
| (a) | 1000 | 1000 | Wrong | 0 / 2 |
| (b) | 1000 + her Coach hire | 1340 | Followed from a slip | 1 / 1 |
| (c) | her answer to (b) − 150 | 1190 | Followed from a slip | 3 / 3 |
| (d) | her answer to (c) ÷ her Pupils, to 2 decimal places, with a half going up | 25.32 | Followed from a slip | 4 / 4 |

Work each sum out yourself, and type just the number. Her paper then shows those verdicts, and **8 out of 10**. None of her answers is the true value, but only the slip lost marks.

Back in the examiner's window, her score is already in the results, and her name leads to her paper with its working. Press Close exam and then Close it. Ann now sees the working too, with "Following through saved 8 marks."

## What else it does
**Classes.** An exam is set for Everyone, or for one of its examiner's classes. Create one under Classes, paste in its members' addresses, and press Choose class on a draft. Only the members see that exam, a set of numbers is kept for each of them, and the results show who is missing. Each class has a mark book of its closed exams.

**Credits.** If a part turns out to be faulty, its examiner can credit it under Part by part once the exam has closed. That gives its marks to those who sat the exam and didn't reveal it, and it can be undone.

**People.** Anyone can join as a student. Admins give out roles under People, and can demote or disable each other.

NOTES.md has the rules in full.

## What's proved and what's tested
Stet's prover shows that the server marks a paper as described above, that a revealed part never earns marks, and that a student's screens and refusals tell her nothing of what's on another's paper. The sections below say exactly what's proved, and end with the exceptions. The proofs are about what the server saves and sends. The page is only tested, including the average, the CSVs and screens that update without a reload.

To run the proofs and then the tests, use these commands. They also need Chromium and Python 3, and take about 20 minutes in all.

    stet prove --thorough
    stet test --thorough --scripts

### Marks
These things are proved:
- A part's value is worked out exactly, and then rounded as the part asks, with a half going away from zero. It only lacks a value if it uses a number that isn't there, divides by zero, or comes to over 18 digits after any rounding.
- A part earns its marks if the student's answer is the true value or follows from her earlier answers, or if it's credited and she didn't reveal it. Otherwise it earns none. Her score is the sum.
- Each part gets the one verdict that fits her answer, whether or not it's credited.
- If all her answers but one are true or follow, she loses at most that one part's marks.
- Her finished paper, her report and her examiner's view of it have those verdicts, marks and score. A report also names the earlier parts that each part uses.
- Once she has finished, her list of exams has that score, and the results have the score and the verdicts. Neither leaves a paper out.
- No answers can make marking or a report panic.

It's only tested that each number is drawn in one piece from 360 pixels wide, though one that's being typed scrolls within its field, and that marking stays within the stack. The same goes for reading and writing numbers as text, which is also how they're sent and saved, the written-out formulas and working, and the names and titles beside scores, here and in the mark book.

### Sitting an exam
These things are proved:
- Only its student writes on a paper, and only while the exam is open and she hasn't handed in.
- An answer is saved as she gave it, and a reveal is saved with the true value, each on the part that she named. Neither is ever changed or removed.
- A revealed part earns nothing, even if it's credited.
- Starting, answering, revealing and handing in are only refused when the rules say so. An answer that would earn marks is never handed back to be rounded.
- A new paper is blank, its numbers are within their ranges and on their steps, and its true values are right for those numbers.
- Nobody else sitting that same exam has her numbers. Someone sitting a copy of it may.
- She's only refused for want of numbers once every set that the search found has been dealt. An open exam's count of sets left is exactly those not yet dealt.

It's only tested that the page names the part that she meant, that those four calls don't panic, and that an answer is saved once, despite two screens, lost replies or a crash. The same goes for how many sets the search finds, and a draft's estimate of its room.

### What a student can't learn
These things are proved of what she's sent for her paper and her list of exams, and of her refusals while sitting:
- They tell her nothing about another student's paper, or about who else is or was in a class.
- While the exam is open, they tell her nothing about a hidden formula or a true value, apart from the values that she reveals and, once she has finished, her verdicts.
- A class's exam looks as if it didn't exist to anyone who isn't on its list, has no paper for it and didn't set it.
- There are two exceptions, which both depend on how many started before her and on which sets work with the formulas: which set she's dealt, and being told that the sets have run out.

It's also proved that the server only opens a paper for its student or its exam's examiner. A student who asks for results or a mark book learns nothing about any paper or member, and one who asks for a class learns nothing about its members.

It's only tested that every other call keeps those secrets, that drafts stay hidden, that one examiner can't read another's questions, and that the example isn't in the page's scripts.

### Exams
These things are proved:
- Only its examiner changes an exam, except that it may close on time or be closed by an admin.
- An admin can close someone else's exams exactly when that person is disabled or has been made a student. That closes all their open exams, and changes no other exam and no student's paper.
- An exam only opens if it has 30 workable sets of numbers, a part uses each starting number that can vary, and no two of its numbers or parts share an id.
- An opened exam keeps its question, and a closed one stays closed.

It's only tested that a ready exam does open, and does close on time. The same goes for the warnings about long true values and unsaved changes, the message for a faulty range, and the count of open exams under People, which only an admin is told.

### Credits
These things are proved:
- Only its examiner credits a part or undoes that, and only once the exam has closed. They can then do so for any part that exists.
- That changes no other credit and no paper, and repeating it changes nothing. A new exam or a copy has no credits.
- A credit never lowers a score, and no part earns more than it's worth. Undoing credits gives back the score that she had without them.
- A report flags just the parts that a credit raised.

It's only tested that the figure for follow-through marks stays the same, that credits outlast a restart, and that two screens can credit at once.

### Classes
These things are proved:
- Only its examiner changes a class, or can ask for its members or its mark book.
- After an accepted paste, a class has just the mailboxes that it had and those that were read from the paste. Every member who has an account stays as she was. Removing a member takes out nobody else.
- Who an exam is for can only be changed on a draft, and only to Everyone or one of its examiner's classes. A class can't be deleted while a draft or an open exam is set for it.
- Only a member is dealt a paper for a class's exam, and it doesn't open for an empty class.
- A member is never refused for want of numbers, since an open exam always has a set for each member who hasn't started.
- However an exam closes, it keeps its class's list as it stood. No change to the class reaches it from its closing time on.
- The results have one row for each member with no paper, as Not started or Absent.
- A mark book has a row for each current member, and a column for each of the class's closed exams. A cell has her score or Absent, as that exam's results do, or is blank if she isn't in them. Her total adds up just the exams that she sat.

Reading a paste, accepting one that fits and listing each mailbox once are only tested, and so are a draft's warning and what refusals say. It's also only tested that class names are unique, that a copy keeps its class, that an exam opens for the class that its confirmation named, that an examiner who asks for their mark book gets it, and that its columns are in the order of creation.

**Matching an account to a pasted address is only tested,** and the rules about members rely on it. That covers which spellings are one mailbox, and that a mailbox has one account.

### Where the proofs stop
- A slip can still cost marks twice, if it leaves her dividing by her own 0 or with an answer of over 18 digits.
- Different numbers can give the same answers. And a student may work a formula out from her own reveals and verdicts, and tell another who is still working.
- The proofs don't look at what an earlier release saved, and its papers may share a set of numbers. That a new paper's numbers are her own assumes that earlier releases dealt the sets in today's order, which is only tested.
- They take Stet's store and its sign-in on trust, and say nothing of how accounts and roles change, how long a reply takes, or a call that panics, except where that's said above.
- The rule that an address is only recorded for its own account isn't proved, but it's checked on every change.
- The other rules in `State.rules` are proved for every change, including one that's added later. They're checked on every change too, except that numbers are personal and that each member has a set. The proofs about secrets only cover the calls that src/privacy.stet names.

The tests in src/access.tests find every export by themselves, and look for a leak or a panic. With `--thorough`, each race is run some 200 times, with its order varied. Page tests press the buttons and read back the page's figures, notes and CSVs, and test/largest_exam.py has 30 students sit 26 parts at once on the built server, and checks their scores with Python's fractions. They sit it for Everyone, and again in a class of 500, and each time every part is credited and that is undone. test/whole_numbers.py measures every number on an exam's screens in Chromium, at seven widths. src/readme.tests follows the steps of your first exam, and marks its answers for every set of numbers that the ranges allow.

## Limits
- An exam never deals the same set of numbers twice, though its copy may deal them again. So it has room for only as many students as it has sets. The search for them makes 2,000 random draws, so that's 2,000 students at most, and it misses some sets of a wide range: of 1,000 it finds about 860. A draft's screen says about how many students there's room for, and an open exam's says exactly how many sets are left. Once there are none, a student is told to ask her examiner. Extra accounts can use up an exam for Everyone, and the only help then is a wider copy.
- A paste is refused if an address has anything but ASCII before its @, since the form for joining wouldn't take it.
- A paste is also refused if a domain can't be matched to an account for certain. That's one with ß or ς, which Chromium turns into another domain, or a character with no plain xn-- spelling, such as an emoji or a full-width letter. For such a domain, paste the xn-- spelling and have its students join with that.
- Closing an exam shows its working even while a copy of it is open, so close the two together.
- Nobody can credit the exam of an examiner who has left.
- Searching the results doesn't find Absent.
- A resit has its own column in the mark book, under the same heading as the original, and adds to the total.
- A name can't be corrected once its account is in use.
- An unsaved question stays in the browser after signing out, with its hidden formulas. So examiners shouldn't write on a computer that students use.

## Reading the code
- share/ has what both sides use, which is fractions, questions and dealing numbers.
- src/ is the server. Start with marking.stet, sitting.stet, state.stet, rules.stet and access.stet. Go on to classes.stet and membership.stet for classes, addresses.stet for how an account is matched to a member, and credits.stet for credits.
- site/ is the page, which starts in site/src/app.stet.
- A module's tests are beside it in a .tests file, and the helpers that they share are in src/helpers/. The scripts in test/ run the built server.

The page uses Stet's look, data_table, sortable, icons, dialog, toasts, tabs and menus. It leaves out combobox, since a part or a draft chooses from a short list that a plain select handles, and a class's addresses are pasted and not picked; tree_view, since a part can build on two others, which a tree can't show; and tooltips, since a key to the icons is always in view, which also works on a phone.

## Putting it online
Stet's pages are experimental.

Data from an earlier release opens as it is. If it's from before credits, no part is credited, and if it's from before classes, every exam is set for Everyone. Back it up first, since an older release won't open it again. It may hold things that would now be refused:
- A member who was pasted in one spelling of a domain, and had already joined in the other, shows No account yet until either spelling is pasted again.
- If each spelling has an account, each signs in to its own, and a class has the one that was pasted first.
- If an opened exam repeats an id, that means the first starting number that has it, or else the first part.

For a hosting service, run `stet release --verify --target x86_64-linux-gnu` and then `stet deploy docker`, which adds a Dockerfile and out/backup. Ship everything in out/, and give it these settings. `stet doc DEPLOY BACKUPS` has the rest.
- HOST=0.0.0.0 serves other machines, and PORT is 8080 by default. HOSTS lists the names that people call it by, separated by commas, such as notes.example.com or a router's nas.lan or nas.fritz.box. The server refuses any other, apart from an address or a local name such as localhost.
- STET_BEHIND_PROXY=https says that a proxy in front of it handles TLS. With no proxy, as on a local network, set it to `none`. Passwords and cookies then travel unencrypted.
- DATA is the folder that it saves in, which has to be on a disk that lasts. After the first start, set DATA_THERE=1, so that it won't start empty if that disk is missing. Back it up with `out/backup --from FOLDER --to NEW_FOLDER`, and never with cp.
- ADMIN_EMAIL and ADMIN_PASSWORD add an admin. Use an address that's yours, since its mail can reset the password. If no admin can sign in, a new address adds another.
- SMTP is the mail relay's HOST:PORT, and SMTP_LOGIN is user:password@HOST if it needs a login. MAIL_FROM is the sender's address, and SITE_URL is where a mail's links lead.
