// A user's own account.
import editing { Draft }
import widgets/toasts
import ../../src/account
import ../../src/profiles { Introduction }
import ./layout { Field, Shell }

view AccountScreen() at "/account" in Shell {
  live introduction = await Server.profiles.introduction()

  <title>"Your account"</title>
  <h1>"Your account"</h1>
  <div class="columns">
    <IntroductionForm introduction={@introduction}/>
    <PasswordForm/>
  </div>
}

view IntroductionForm(introduction: Introduction) {
  var draft = Draft.of(introduction)

  <form
    class="card"
    edits={edit @draft}
    key={1}
    on.submit={
      await Server.profiles.introduce(form)
      toasts.show("Your profile is saved.", kind: :success)
    }
  >
    <h2>"How neighbors know you"</h2>
    <Field label="Your name" value={edit @draft.name} required autocomplete="name"/>
    <Field label="Your street (optional)" value={edit @draft.street}/>
    <p class="muted">"Everyone who joins can see these, so leave out your house number."</p>
    <button class="primary">"Save"</button>
  </form>
}

view PasswordForm() {
  var is_changed = false

  <form
    class="card"
    on.submit={
      @is_changed = false
      await Server.account.change_password(form)
      form.reset()
      @is_changed = true
    }
  >
    <h2>"Password"</h2>
    <Field
      label="Current password"
      name="old_password"
      type="password"
      required
      autocomplete="current-password"
    />
    <Field
      label="New password"
      name="new_password"
      type="password"
      required
      autocomplete="new-password"
    />
    <button>"Change password"</button>
    <p role="status">
      if @is_changed { "Your password has been changed." }
    </p>
  </form>
}
