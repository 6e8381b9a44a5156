// What a visitor sees: the idea in three lines of working, and the form to sign in.
import ../../src/marking { Verdict }
import ./sign_in { SignInForm }
import ./verdicts { VerdictLabel }

pub view Welcome() {
  <main class="welcome">
    <div class="stack">
      <p class="name">"Follow-Through"</p>
      <h1>"One slip costs marks only once."</h1>
      <p class="setting muted">
        "Each step of a long calculation is marked from your own earlier answers."
      </p>
      <ol class="parts wide-only" aria-label="An example">
        <Step letter="a" sum="12 × 7 = 84" verdict={:right}/>
        <Step letter="b" sum="84 + 26 = 100" verdict={:wrong}/>
        <Step letter="c" sum="100 ÷ 5 = 20" verdict={:followed}/>
      </ol>
    </div>
    <SignInForm/>
  </main>
}

view Step(letter: Str, sum: Str, verdict: Verdict) {
  <li class="tinted is-{verdict.name}">
    <span class="letter">{letter}</span>
    <span class="setting">{sum}</span>
    <VerdictLabel verdict={verdict}/>
  </li>
}
