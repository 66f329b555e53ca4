// The network's name, and the two limits that readings are judged by.
import ../dialogs
import ../rules/levels { parse_decibels }
import ../rules/logbook { FadeLimit, RecentDays, Settings }
import ../rules/network { Name }
import ../store
import ./form_dialog { FormDialog }

pub view SettingsForm() {
  var opened_with = store.book.settings
  var title = "{store.book.settings.title}"
  var fade_limit = store.book.settings.fade_limit.text()
  var recent_days: RecentDays? = store.book.settings.recent_days
  var problem: Text? = none

  fn submit() {
    (some(name), some(days)) = (Name.of(@title.trim()), @recent_days) else {
      @problem = "Fill in all three fields."
      return
    }

    limit = parse_limit(@fade_limit) else {
      @problem = "Enter a loss from 0.1 to 20 dB."
      return
    }

    settings = Settings { title: name, fade_limit: limit, recent_days: days }
    seen = copy @opened_with
    store.change(book => book.change_settings(seen, settings)) catch _ {
      @problem = "Another tab has changed the settings. Cancel, and open them again."
      return
    }

    dialogs.close()
  }

  <FormDialog title="Settings" problem={@problem} on.submit={submit()}>
    <label>"Network name" <input value={edit @title}/></label>
    <label>
      "Loss that counts as faded, in dB" <input inputmode="decimal" value={edit @fade_limit}/>
    </label>
    <label>
      "Days that a reading stays recent" <input inputmode="numeric" value={edit @recent_days}/>
    </label>
  </FormDialog>
}

fn parse_limit(typed: Str) -> FadeLimit? { FadeLimit.of(try parse_decibels(typed)) }
