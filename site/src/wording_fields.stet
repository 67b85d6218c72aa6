// The fields in which listeners write, which several forms share.
import editing { Draft }
import icons { Icon }
import ../../share/wording { Introduction, Line, Occasion }
import ../../src/orders { Phone }
import ./layout { Field }

pub view IntroductionFields(edit introduction: Draft<Introduction>) {
  live is_wedding = @introduction.occasion.value() is some(:wedding)

  <fieldset class="occasions">
    <legend class="sr-only">"Occasion"</legend>
    for occasion in Occasion.all {
      <label>
        <input type="radio" value={occasion} checked={edit @introduction.occasion}/>
        <OccasionIcon occasion={occasion}/>
        {occasion.label}
      </label>
    }
  </fieldset>
  <Field
    label={if @is_wedding { "Who is getting married?" } else { "Whose birthday is it?" }}
    placeholder={if @is_wedding { "Femi and Zainab Adeyemi" } else { "Mama Ngozi Eze" }}
    value={edit @introduction.celebrant}
    required
  />
  <div class="pair">
    <Field label="Town (optional)" placeholder="Enugu" value={edit @introduction.town}/>
    <Field
      label="How to say the name (optional)"
      placeholder={if @is_wedding { "ah-day-YEH-mee" } else { "n-GAW-zee EH-zeh" }}
      value={edit @introduction.pronunciation}
    />
  </div>
  <Field
    label="A few words about them (optional)"
    placeholder={
      if @is_wedding { "who tie the knot on Saturday" } else { "who turns seventy today" }
    }
    value={edit @introduction.detail}
  />
}

pub view LineFields(edit line: Draft<Line>) {
  <Field
    label="Who is it from?"
    placeholder="Ada and the children"
    value={edit @line.names}
    required
  />
  <div>
    <label>
      "Your message"
      <textarea
        placeholder="Long life and good health!"
        value={edit @line.message}
        required
      ></textarea>
    </label>
  </div>
}

pub view PhoneField(edit phone: Draft<Phone>) {
  <div>
    <label>
      "Your phone number"
      <input type="tel" autocomplete="tel" value={edit @phone} required/>
    </label>
    <small class="muted">"Only the station sees it, and matches your payment to it."</small>
  </div>
}

pub view OccasionIcon(occasion: Occasion) {
  <Icon name={if occasion is :wedding { icons.gem } else { icons.cake }}/>
}
