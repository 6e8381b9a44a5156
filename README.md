# Follow-Through

An exam app that marks each step of a long calculation from the student's own earlier answers, so one slip costs marks only once.

An examiner writes a question in linked parts, opens it, and watches the results come in. Each student is dealt her own numbers and answers the parts in order, and can give up a part's marks to see its value. When she has finished, they both see which answers were right, which followed from a slip and which were wrong. The examiner sees the working at once, and she sees it when the exam closes. Closing an exam shows its working even while a copy of it is open, so close the two together. NOTES.md has the rules and the open questions, and REVIEWS.md has what a reviewer tried.

An exam is set for Everyone, or for one of its examiner's classes. Only a class's members see its exams, a set of numbers is kept for each of them, and the results show who is missing. Each class has a mark book of its closed exams.

If a part turns out to be faulty, its examiner can credit it under Part by part once the exam has closed. Everyone who sat the exam then gets that part's marks, unless she revealed it. Verdicts stay as they are, and a credit can be undone.

No set of numbers is dealt twice, so an exam has room for only as many students as it has sets. The search for them makes 2,000 random draws, so that's 2,000 students at most, and it misses some sets of a wide range: of 1,000 it finds about 860. An exam's screen shows how much room there is. Extra accounts can use up an exam for Everyone, and the only help then is a wider copy.

## Starting it

    ADMIN_EMAIL=you@example.com ADMIN_PASSWORD=a-long-password stet run --watch

Open http://127.0.0.1:8081, sign in, and choose New exam and then Start from an example. To sit it, create a student's account in another browser. The code that would be mailed is printed. To set it for a class, create one under Classes and paste in its addresses, and then press Choose class on the draft. Admins give out roles under People, and can demote or disable each other. There they can also close the open exams of someone who has been disabled or made a student.

`stet prove --thorough` and `stet test --thorough --scripts` check it. They need Node 22.15 or later, Chromium and Python 3.

## What's proved and what's tested

| Proved | Only tested |
|-|-|
| A part's value is its left and right numbers put through its operation exactly, and then rounded as it asks, with a half going away from zero. It has that value unless a link is broken, it divides by zero, or the value itself needs over 18 digits. The working before it's rounded may be any length. | Reading and writing numbers as text, which is also how they're sent and saved. |
| A part earns its marks exactly when her answer is the true value or follows from her earlier answers, or the part is credited and she didn't reveal it. It gets the one verdict that fits her answer, credited or not. Her score is the sum of those marks. If every part but one is true or follows, she loses at most that part's marks. No answers can make marking or its report panic. | That marking stays within the stack. |
| Her finished paper and her examiner's report have those verdicts, marks and score. The report, which she gets once the exam has closed, names the parts that each is marked from. Her list has that score, and the results have the score and the verdicts, once her paper is finished. Neither list leaves a paper out. | The written-out formulas and working, and all that the page does with a reply, such as the class's figures and the CSVs. |
| An answer is saved as she gave it, and a reveal is saved as one, with the true value, on the part that she named. A revealed part earns nothing, even if it's credited, and no mutation changes or removes a saved answer or reveal. | That the page names the part that she meant, and that it's saved once from two screens, in a race, and through lost replies and crashes. |
| Only its student writes on a paper, and only while the exam is open and she hasn't handed in. Starting, answering, revealing and handing in are refused only when the rules say so, and an answer that would earn marks is never handed back to be rounded. | That none of those four panics. |
| A new paper is blank, its numbers are within their ranges and on their steps, and it has every part's true value. Its numbers differ from every classmate's. An open exam's count of sets left is exact, and a student is only refused for want of a set once all that were found have been dealt. | That the search finds the sets that there are, a draft's estimate of its room, and that a seed deals in the same order as in earlier releases. The proof takes it that the papers which are already saved were dealt in that order. |
| Her paper screen, her list and her refusals while sitting don't depend on another student's paper. While the exam is open, they don't depend on a hidden formula or on her saved true values, apart from those that she has revealed and, once she has finished, her verdicts. The one exception is that Start tells her when the sets have run out. The examiners' queries tell a student nothing about any paper. An export can only open a paper for its student or its exam's examiner. | That any other export keeps those secrets, that drafts stay hidden, and that the example isn't in the page's scripts. |
| Only its examiner changes an exam, apart from closing it as below or on time. It only opens if no id is repeated, every starting number that can vary is used by a part, and it has 30 workable sets of numbers. An opened exam keeps its question, and a closed one stays closed. | That a ready exam does open, that it does close on time, and the warning about long true values. |
| Only its examiner credits a part or undoes that, and only once the exam has closed. Their call is accepted for any part that exists, and changes just that part's credit and no paper. A repeat changes nothing, and a new exam or a copy has no credits. A credit never lowers a score, no part earns more than it's worth, and undoing credits gives back the score that she had without them. A report flags just the parts that a credit raised. | The buttons, the note, the CSV's heading, that the figure for follow-through marks stays, and that screens follow without a reload. That credits outlast a restart, and that two screens can credit at once. |
| An admin can close someone else's exams exactly when that person is disabled or a student. That closes all their open exams, and changes no other exam and no paper. | The count under People, and that only an admin is told it. |
| Only its examiner changes a class, or is sent its members or its mark book. A paste that's accepted adds all the addresses that were read from it, and a removal takes out just one. A class stays while a draft or an open exam is set for it. Only a draft's class can be changed, and only to Everyone or a class of its examiner's. | Reading a paste, that one which fits is accepted, that names are unique, that a copy keeps its class, and that opening is for the class that was named. |
| Only a member of its class is dealt a paper for a class's exam. Anyone who isn't on its list, has no paper and didn't set it doesn't have it listed, and gets the same screen and refusals as if it didn't exist. | That every account is recorded under its address, and that addresses match just as they do at sign-in. That an address is only recorded for its own account is checked on every change. |
| A member is never refused for want of a set: no mutation leaves an open exam without a set for each member who has no paper. An exam doesn't open for an empty class. | The warning on a draft, and what the refusals say. |
| Her paper screen, her list and her refusals while sitting don't depend on who else is in a class or on a closed exam's list, and the examiners' queries about classes tell her nothing of that. | That any other export keeps that secret. |
| However an exam closes, it keeps its class's list, which then never changes. No change to a class reaches an exam whose time is up. The results have one row for each member with no paper, as Not started or Absent. | That screens follow a change to a class without a reload. |
| A mark book has a row for each current member and a column for each closed exam. Each cell has her score, Absent or a blank as those results do, and her total adds up just the exams that she sat. | That the columns, which go by the exams' ids, are in the order of creation. |

Where the proofs stop:
- A slip can still cost marks twice, if it leaves her dividing by her own 0 or with an answer of over 18 digits.
- Different numbers can give the same answers. And a student may work a formula out from her own reveals and verdicts, and tell another who is still working.
- Papers that an earlier release saved may share a set of numbers.
- The proofs are about calls that return, unless they say otherwise, and take Stet's store and its sign-in on trust. Nothing about the page, or about how accounts and roles change, is proved. That only an examiner sets someone else's name is checked at run time, on every change, as is the rule about recording addresses.
- The other rules in `State.rules` are proved for every mutation, including a new one, and all but those about classmates' numbers and a set for each member are checked at run time too. They don't look at rows that an earlier release saved.
- The proofs about secrets cover the exports that src/privacy.stet names, and not how long a reply takes. Which set a student is dealt does depend on how many started before her, and on which sets work with the formulas.

The tests in src/access.tests find every export by themselves, and look for a leak or a panic. With `--thorough`, each race is run some 200 times, with its order varied. Page tests read back the page's figures, and test/largest_exam.py has 30 students sit 26 parts at once on the built server, and checks their scores with Python's fractions. They sit it for Everyone, and again in a class of 500, and each time every part is credited and that is undone.

## Reading the code

- share/ has what both sides use: fractions, questions and dealing numbers.
- src/ is the server. Start with marking.stet, sitting.stet, state.stet and access.stet, and go on to classes.stet and class_lists.stet for classes, and credits.stet for credits.
- site/ is the page, which starts in site/src/app.stet.

The page uses Stet's look, data_table, sortable, icons, dialog, toasts, tabs and menus. It leaves out combobox, since a part or a draft chooses from a short list that a plain select handles, and a class's addresses are pasted and not picked; tree_view, since a part can build on two others, which a tree can't show; and tooltips, since a key to the icons is always in view, which also works on a phone.

## Putting it online
Stet's pages are experimental.

Data from before credits opens as it is, with no part credited, and data from before classes has every exam set for Everyone. Back it up first, since an older release may not open it again.

For a hosting service, run `stet release --verify --target x86_64-linux-gnu` and then `stet deploy docker`, which adds a Dockerfile and out/backup. Ship everything in out/, and give it these settings. `stet doc DEPLOY BACKUPS` has the rest.
- HOST=0.0.0.0 serves other machines, and PORT is 8080 by default. HOSTS lists the names that people call it by, separated by commas, such as notes.example.com or a router's nas.lan or nas.fritz.box. The server refuses any other, apart from an address or a local name such as localhost.
- STET_BEHIND_PROXY=https says that a proxy in front of it handles TLS. With no proxy, as on a local network, set it to `none`. Passwords and cookies then travel unencrypted.
- DATA is the folder that it saves in, which has to be on a disk that lasts. After the first start, set DATA_THERE=1, so that it won't start empty if that disk is missing. Back it up with `out/backup --from FOLDER --to NEW_FOLDER`, and never with cp.
- ADMIN_EMAIL and ADMIN_PASSWORD add an admin. Use an address that's yours, since its mail can reset the password. If no admin can sign in, a new address adds another.
- SMTP is the mail relay's HOST:PORT, and SMTP_LOGIN is user:password@HOST if it needs a login. MAIL_FROM is the sender's address, and SITE_URL is where a mail's links lead.
