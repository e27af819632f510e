// The bar along the top, and the dialogs that it opens.
import browser
import icons { Icon }
import widgets/dialog
import widgets/toasts
import ./game
import ./history
import ./how_to_play { HowToPlay }
import ./sound
import ./timing
import ./trick { Level }

type Opened = nothing | levels | help

var opened = Opened.nothing

pub fn choose_level() { @opened = :levels }

fn close() { @opened = :nothing }

action offer_to_give_up() {
  skip if running

  is_sure = await dialog.confirm(
    "Give up on this trick?",
    detail: "That ends the lesson, and she'll show you what she had in mind.",
    accept: "Show me",
    decline: "Keep trying",
  )
  if is_sure { timing.accept(:give_up) }
}

// The question is about one lesson, so it goes when that ends or is left.
task withdraw_offer {
  restart on game.trick, game.is_over

  offer_to_give_up.stop()
  window.on_pagehide(_ => offer_to_give_up.stop())
}

pub action copy_link() {
  skip if running

  link = "{window.location.origin}{window.location.pathname}?trick={game.trick.code()}"
  if await Clipboard.write(link) {
    toasts.show("Link copied. She'll teach your friend the same trick.", kind: :success)
  } else {
    toasts.show("That couldn't be copied. Send your friend this page's address.", kind: :error)
  }
}

pub view Masthead() {
  <header class="masthead">
    <h1>"The Seal Trains " <em>"You"</em></h1>
    <p class="fish"><Icon name={icons.fish}/>"{game.lesson.fish()} fish"</p>
    if not game.is_over {
      <button aria-label="Give up" on.click={offer_to_give_up()}>
        <Icon name={icons.eye}/>
        <span>"Give up"</span>
      </button>
    }
    <button aria-label="New trick" on.click={choose_level()}>
      <Icon name={icons.dices}/>
      <span>"New trick"</span>
    </button>
    <button
      class="icon"
      aria-label="Mute"
      data-tip="Mute"
      aria-pressed={sound.is_muted}
      on.click={sound.toggle()}
    >
      if sound.is_muted { <Icon name={icons.volume_x}/> } else { <Icon name={icons.volume_2}/> }
    </button>
    <button class="icon" aria-label="Help" data-tip="How to play" on.click={@opened = :help}>
      <Icon name={icons.circle_question_mark}/>
    </button>
  </header>
}

pub view Dialogs() {
  match @opened {
    :levels => <Levels/>
    :help => <Help/>
    :nothing => {}
  }
  <dialog.ConfirmDialog/>
  <toasts.ToastList/>
}

view Levels() {
  <dialog.Dialog class="levels" aria-label="Choose a trick" on.close={close()}>
    <h2>"Choose a trick"</h2>
    if not game.is_over and not game.lesson.finished.is_empty() {
      <p>"You'll leave this lesson without seeing her trick. The browser's Back returns to it."</p>
    }
    for level in Level.all {
      <button
        class="level"
        aria-label={level.title}
        autofocus={level == game.trick.level}
        on.click={
          history.start_new(level)
          close()
        }
      >
        <b>{level.title}</b>
        <span>"{level.routine_size} secret moves, and up to {level.move_limit} in a try"</span>
      </button>
    }
    <button class="ghost" on.click={close()}>"Not now"</button>
  </dialog.Dialog>
}

view Help() {
  <dialog.Dialog aria-label="How to play" on.close={close()}>
    // The focus would otherwise start at the button, and scroll a short screen past the first rule.
    <h2 tabindex="-1" autofocus>"How to play"</h2>
    <HowToPlay/>
    <button class="primary" on.click={close()}>"Back to the pool"</button>
  </dialog.Dialog>
}
