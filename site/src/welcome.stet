// What a visitor sees: the idea of the forum, beside the form to sign in.
import icons { Icon }
import ./layout { Logo }
import ./sign_in { SignInForm }

pub view Welcome() {
  <main class="welcome">
    <div class="pitch">
      <Logo/>
      <h1>"Equal words for every candidate"</h1>
      <p>"The union election forum where nobody wins by talking the most."</p>
      <ul>
        <li><Icon name={icons.message_circle_question}/>"You ask the questions."</li>
        <li><Icon name={icons.scale}/>"Every candidate has the same words to spend."</li>
        <li><Icon name={icons.reply}/>"Name a rival, and they get a free reply."</li>
        <li><Icon name={icons.eye}/>"You see what each of them skipped."</li>
      </ul>
    </div>
    <SignInForm/>
  </main>
}
