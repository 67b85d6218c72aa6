// What a visitor sees in place of any screen that needs an account.
import icons { Icon }
import router
import ./sign_in { SignInForm }

pub view Welcome() {
  <main class="welcome">
    <section class="sunrise">
      <p class="station"><Icon name={icons.sunrise}/>"Morning Show Greetings"</p>
      if router.segments().first() == "join" {
        <h1>"Add your voice."</h1>
        <p>
          "Someone has ordered a greeting on the breakfast show, and wants you in it. Sign in or create an account, and you'll go straight to it."
        </p>
      } else {
        <h1>"Let them hear it on the radio."</h1>
        <p>
          "Order a birthday or wedding greeting for the breakfast show, and pass its code to the family. Everyone adds a line, and it's all read as one."
        </p>
      }
    </section>
    <SignInForm/>
  </main>
}
