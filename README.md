# Follow-Through

An exam app that marks each step of a long calculation from the student's own earlier answers, so one slip costs marks only once.

An examiner writes a question in linked parts, opens it, and watches the results come in. Each student is dealt her own numbers and answers the parts in order, and can give up a part's marks to see its value. When she has finished, they both see which answers were right, which followed from a slip and which were wrong. NOTES.md has the rules, and the choices that the brief left open.

## Starting it

    ADMIN_EMAIL=you@example.com ADMIN_PASSWORD=a-long-password stet run --watch

Open http://127.0.0.1:8081, sign in, and choose New exam and then Start from an example. To sit it, create a student's account in another browser. The code that would be mailed is printed. Admins give out roles under People, and can demote or disable each other.

`stet prove --thorough` and `stet test --thorough --scripts` check it. They need Node 22.15 or later, Chromium and Python 3.

## What's proved and what's tested

| Proved | Only tested |
|-|-|
| A part earns its marks exactly when its answer is the true value or follows from her earlier answers, and her score is the sum of those marks. If every part but one is true or follows, she loses at most that part's marks. | Putting the right two numbers and the rounding into a part's sum, and which verdict is shown. |
| A part that's saved as revealed earns nothing, and no mutation changes or removes a saved answer or reveal. | That a reveal or an answer is saved as such, for the part that she meant, from two screens, in a race, and through lost replies and crashes. |
| The four operations are exact, and rounding goes to a nearest value, whenever they give a result. | When they give one, which way a half goes, and reading and writing numbers. |
| Only its student writes on a paper, and only while the exam is open and she hasn't handed in. | That she's let in when she should be. |
| What a student is sent for one exam doesn't depend on another student's saved paper or, until she has finished, on her saved true values. An export can only open a paper for its student or its exam's examiner. | That no other reply gives away another student's answers, and that drafts and hidden formulas stay hidden. |
| Only its examiner changes an exam, apart from its closing on time. An opened exam keeps its question, and a closed one stays closed. | That it does close on time. |
| Every part of a new paper can be worked out, and the sets of numbers that an exam deals from are all different. | That they're within their ranges, and that each student gets the next set. |

The proofs are about calls that return, and take Stet's store on trust. Nothing about the page or the accounts is proved. Page tests read back its figures, and test/largest_exam.py has 30 students sit 26 parts at once on the built server, and checks their scores with Python's fractions.

## Reading the code

- share/ has what both sides use: fractions, questions and dealing numbers.
- src/ is the server. Start with marking.stet, state.stet and access.stet.
- site/ is the page, which starts in site/src/app.stet.

The page uses Stet's look, data_table, sortable, icons, dialog, toasts, tabs and menus. It leaves out combobox, since a part chooses from a short list that a plain select handles; tree_view, since a part can build on two others, which a tree can't show; and tooltips, since a key to the icons is always in view, which also works on a phone.

## Putting it online
Stet's pages are experimental.

For a hosting service, run `stet release --verify --target x86_64-linux-gnu` and then `stet deploy docker`, which adds a Dockerfile and out/backup. Ship everything in out/, and give it these settings. `stet doc DEPLOY BACKUPS` has the rest.
- HOST=0.0.0.0 serves other machines, and PORT is 8080 by default. HOSTS lists the names that people call it by, separated by commas, such as notes.example.com or a router's nas.lan or nas.fritz.box. The server refuses any other, apart from an address or a local name such as localhost.
- STET_BEHIND_PROXY=https says that a proxy in front of it handles TLS. With no proxy, as on a local network, set it to `none`. Passwords and cookies then travel unencrypted.
- DATA is the folder that it saves in, which has to be on a disk that lasts. After the first start, set DATA_THERE=1, so that it won't start empty if that disk is missing. Back it up with `out/backup --from FOLDER --to NEW_FOLDER`, and never with cp.
- ADMIN_EMAIL and ADMIN_PASSWORD add an admin. Use an address that's yours, since its mail can reset the password. If no admin can sign in, a new address adds another.
- SMTP is the mail relay's HOST:PORT, and SMTP_LOGIN is user:password@HOST if it needs a login. MAIL_FROM is the sender's address, and SITE_URL is where a mail's links lead.
