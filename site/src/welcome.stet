// What a visitor sees: what the app is for, and the way in.
import ./chart { Yacht }
import ./sign_in { SignInForm }

pub view Welcome() {
  <div class="welcome">
    <div class="regatta" aria-hidden="true">
      <div class="within">
        for _ in 0..4 { <Yacht/> }
      </div>
      <div class="outside">
        for _ in 0..2 { <Yacht/> }
      </div>
    </div>
    <hgroup>
      <h1>"Whose Boat Would Be Out"</h1>
      <p>
        "Vote on the club's limits, and see whose model yacht each would exclude before you do."
      </p>
    </hgroup>
    <SignInForm/>
  </div>
}
