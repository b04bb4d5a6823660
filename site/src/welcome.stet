// What a visitor sees.
import ./portrait { Portrait }
import ./sign_in { SignInForm }

pub view Welcome() {
  <main class="welcome">
    <div class="stack">
      <div class="picture"><Portrait coat={:chestnut} marking={:blaze}/></div>
      <h1>"Share My Horse"</h1>
      <p>
        "Owners offer their horses' free days, and riders propose the ones that suit them. Each proposal is checked against the horse's whole week, so nobody's horse is worked too hard."
      </p>
    </div>
    <SignInForm/>
  </main>
}
