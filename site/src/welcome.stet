// What a visitor sees, at any address.
import icons { Icon }
import ./sign_in { SignInForm }

pub view Welcome() {
  <main class="welcome">
    <div class="stack">
      <span class="trade-tile"><Icon name={icons.heart_handshake}/></span>
      <h1>"Plumbers Your Friends Trust"</h1>
      <p class="lead">
        "And painters, roofers and electricians. Every business is rated by the people closest to you who have used it."
      </p>
      <ol>
        <li class="circle-you">
          <strong>"You come first."</strong> " Nobody outvotes your own experience."
        </li>
        <li class="circle-trusted">
          <strong>"Then neighbors you trust."</strong> " Only you choose who they are."
        </li>
        <li class="circle-trusted_by_friends">
          <strong>"Then the people they trust."</strong> " You see every name in between."
        </li>
      </ol>
    </div>
    <SignInForm/>
  </main>
}
