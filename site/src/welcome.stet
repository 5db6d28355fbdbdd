// What a visitor sees: what the app is for, and the way in.
import icons { Icon }
import ./layout { Brand }
import ./sign_in { SignInForm }

pub view Welcome() {
  <div class="welcome">
    <main>
      <div class="pitch">
        <Brand/>
        <h1>"Too much salmon, not enough berries?"</h1>
        <p>"A freezer swap for Alaskan households, with trades that leave nobody short."</p>
        <ul>
          <li>
            <Icon name={icons.calendar_check}/>
            "See what lasts until your next harvest, and what won't."
          </li>
          <li>
            <Icon name={icons.arrow_left_right}/>
            "Find the neighbors whose spares meet your shortages."
          </li>
          <li>
            <Icon name={icons.lock}/>"They see your spares and shortages, but not your counts."
          </li>
        </ul>
      </div>
      <SignInForm/>
    </main>
    <Mountains/>
  </div>
}

view Mountains() {
  <svg class="mountains" viewBox="0 0 1200 200" preserveAspectRatio="none" aria-hidden="true">
    <path
      class="far"
      d="M0 130 90 80l70 35L290 20l110 85 70-30 110 55 120-60 60 25L880 5l130 100 80-40 110 55v80H0z"
    />
    <path class="snow" d="m290 20 52 40-30-6-18 18-16-20-36 3zM880 5l62 48-36-9-22 24-20-26-42 7z"/>
    <path class="near" d="m0 165 140-40 120 35 150-25 170 40 190-45 170 35 130-30 130 25v40H0z"/>
    <path class="river" d="M0 185q150-14 300 0t300 0 300 0 300 0v15H0z"/>
  </svg>
}
