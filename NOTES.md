# Notes

## Rules that always hold
Who may see and do what:
- A **visitor** can only join, sign in or reset a password.
- A **student** sees her own papers, and the open exams that are for Everyone or for a class that she's in. She may sit each of those once.
- An **examiner** writes, opens and closes their own exams, sees those exams' papers, and keeps their own classes. They can invite and disable students, and can't start a paper, though they count as a member of any class that has their address.
- An **admin** is an examiner who also gives out roles. That doesn't show them anyone else's exams, papers or classes.

Marks:
1. An answer earns all of its part's marks if it's the true value, or follows exactly from the student's own earlier answers, even from an absurd slip or a deliberate 0. There's no tolerance. So one slip costs marks only once, unless it leaves a part impossible to work out or write. Only the true value then earns that part's marks, and she's told so before she starts.
2. A revealed part never earns marks, even from a second open screen, or if it's credited. A reveal shows the true value, even after a slip, and that counts as her own answer for the parts that follow.
3. Only its examiner credits a part or undoes that, and only once the exam has closed. The part then earns exactly its full marks on every paper where it wasn't revealed, even if it was wrong or never reached. A credit lowers no score, gives none to someone who was Absent, and changes no answer, verdict, working or other part's marks, nor what the exam is out of or the figure for follow-through marks. Undoing every credit gives back the scores that there were.

Papers:

4. Students never see one another's papers.
5. Only its student writes on a paper, and only while the exam is open. She does the parts in order, and an answer, a reveal or a finished paper is never changed or taken back.
6. Every student gets a blank paper with starting numbers that are within their ranges, never change, and let every part be worked out. An exam never deals a set twice, so Start is refused once the sets have run out.
7. While an exam is open, a student learns nothing of a hidden formula or an unrevealed true value, beyond what she can work out from her own paper, its verdicts once she has finished, and being told that the sets have run out. Until she has finished, she isn't even told whether an answer was right.
8. Wherever a number is shown, it's in one piece, whatever its name, unit and length, in any window from 360 pixels wide. Only a fraction that's too long for a line breaks, at its slash.

Exams:

9. Only its examiner changes an exam, or sees it while it's a draft. The only exceptions are its closing on time, and an admin's closing it once its examiner has been disabled or made a student.
10. Once an exam has been opened, its question and who it's set for never change, and it's never deleted. Once it has closed, it never opens again, since its students have seen the answers.

Classes:

11. Only its examiner sees a class's members, changes it, or sets an exam for it. A student never learns who else is in a class.
12. Only a member is dealt a paper for a class's exam. To anyone else but its examiner, its address and every call answer as for an exam that doesn't exist. But a student who has started keeps her paper, may finish it and stays in the results, even if she's removed.
13. A member is never refused for want of a set. So an exam doesn't open with fewer sets than its class has members, and a paste is refused if it would leave an open exam without a set for each member who has no paper. A dealt set never comes back, and a member who is disabled or has no account counts until removed.
14. However an exam closes, it keeps its class's list and name as they stood then. Later changes to the class, even deleting it, don't alter who is in its results or who can see it.
15. A class isn't deleted while a draft or an open exam is set for it.
16. A mailbox is one member and has one account, whether its domain is written with accents or in its xn-- spelling. Whoever joins with a pasted address is that member, and nobody with a different mailbox is. Either spelling signs in or resets the password, and the second can't join, be invited or accept an invitation.

## Other rules that a user would notice
Writing a question:
- A question has up to 12 starting numbers and 26 parts. A part is worth 1 to 20 marks.
- Start from an example is only offered under New exam, while the title, the scene, the starting numbers and the parts are all empty. It doesn't touch the switch for showing formulas, which decides whether students see them before the exam closes.
- Numbers are written as 12, -0.75 or 22/7, in up to 18 digits above and below the line, and any equal fraction counts. So 10 ÷ 3 is 10/3 or 20/6, and 3.33 is wrong. A comma or a mixed number is refused, since it could be read two ways.
- If a part is to be rounded, later parts go on from the rounded value. An answer with too many decimal places is handed back unmarked, to be rounded.
- Once a question is otherwise ready, the editor and a draft's screen warn of each unrounded part whose true value, in any of 30 sets, isn't a decimal of at most 10 digits, not counting a 0 before the point. The exam may still open, and its mark scheme then has the worked example with no warnings. The hint at every unrounded part asks for a fraction if the decimal is too long.
- While this browser holds unsaved changes to a draft, its screen and its confirmation for opening say so, and it would open as it was saved. Save or Cancel in the editor ends the warnings, or Discard there if the changes clash with a later save. Another browser knows nothing of them.

Opening and closing:
- A set doesn't count toward the 30 that an exam needs if a part divides by zero, or its true value needs over 18 digits, even before it's rounded.
- An exam doesn't open if a range's width, or that divided by its step, needs over 18 digits. The examiner is told that the range is too wide or its steps too fine, unless it also goes the wrong way.
- A new draft is for Everyone, and a copy keeps its class if that still exists. Lists of exams show the class's name. The confirmation for opening names who the exam is for, and opening is refused if that has changed since.
- A draft warns if its class is empty or has more members than there are sets. That's an estimate, and opening counts the sets again.
- An exam may have a closing time, which can be moved until it has passed. From that time on, the exam counts as closed.
- A paper is finished when its last part is done, when its student hands it in early, or when the exam closes. Until then, its examiner sees only how far she has got.
- Until the exam closes, a finished student sees only the question, her numbers, answers and reveals, each part's verdict and marks, her score, and a note that the working comes at closing.

Results:
- The working, a credit and a change to a class all reach open screens without a reload.
- A closed exam offers Credit this part even if nobody sat it. That asks first, and says that it won't reach those who revealed the part. Undo credit doesn't ask. A credited part says Credited by the examiner under Part by part and on each report whose score it raised, and its heading in the CSV is like Part c (credited).
- The average is the exact average of the finished papers to one decimal place, with a half going away from zero. Members with no paper are counted separately.
- Examiners see students' email addresses. The results and the mark book each have a CSV, with the rows that match the table's search.
- A mark book's columns are in the order in which the exams were created. A member's total is out of the marks of the exams that she sat, and is blank if she sat none.

Classes:
- A class's name has up to 100 characters, isn't blank, and is unique among its examiner's, ignoring case and surrounding spaces. A class has up to 500 members, and a student may be in several.
- Members are pasted as email addresses, separated by new lines, commas or semicolons, and removed singly. Case, surrounding spaces and repeats are ignored. A paste is taken whole or refused whole, naming each faulty address, or each exam that would be short of sets.
- A class lists an accented domain in its xn-- spelling, unless its member had already joined with the accented one, which may then be listed instead. An address with no account says No account yet, even if it has been invited.

Roles:
- Anyone with an email address can make a student's account, so a student could rehearse an exam for Everyone on a second one. To stop that, set it for a class, or turn off joining in share/joining.stet.
- An examiner who is made a student loses sight of their exams and those papers until they get the role back, and can't sit those exams.
- Under People, an admin sees how many open exams someone has who is disabled or has been made a student, and can close them all after confirming.
- A student who is made an examiner keeps her papers at their addresses, but her first screen no longer lists them.
