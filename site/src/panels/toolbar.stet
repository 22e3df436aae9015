// Starting, opening and saving a job, and undoing a change.
import browser
import icons { Icon }
import json
import uploads
import widgets/menus
import widgets/toasts
import ../desk
import ../examples { Example }
import ../rules/job { Job }
import ./controls

// A job's file is a few kilobytes, so one that's far larger has been chosen by mistake.
const largest_file = 100_000

const news_of_opening = "Opened the job, with the limits and the stock that were saved in it."

// By whether the stock and the limits have ever been changed.
table news_of_figures(has_stock: Bool, has_limits: Bool) -> Str {
  true  | true  => "the stock and the limits that you last entered"
  true  | false => "the stock that you last entered and the last job's limits"
  false | true  => "the last job's stock and the limits that you last entered"
  false | false => "the last job's stock and limits"
}

fn start(example: Example) {
  desk.start(example.address, examples.survey_of(example))
  controls.show(if example == :blank { :survey } else { :build })
  figures = news_of_figures(desk.entered.stock is not none, desk.entered.limits is not none)
  toasts.show("Started a new job, with {figures}. The last job is under Earlier jobs.")
}

action open_file(file: File) {
  queue if running

  text = if Files.size(file) <= largest_file { await Files.read_text(file) } else { none }
  if text is some(saved) and json.try_decode<Job>(saved) is some(opened) {
    desk.open(opened)
    toasts.show(news_of_opening)
  } else {
    toasts.show("That file isn't a job that was saved from this page.", kind: :error)
  }
}

fn return_to(job: Job) {
  desk.return_to(job)
  toasts.show(news_of_opening)
}

fn save_file() {
  name = if desk.job.address.is_blank() { "Ramp" } else { desk.job.address }
  Files.download(File([json.encode(desk.job)], "{name}.json"))
}

pub view Toolbar() {
  <div class="tools">
    <menus.Menu class="ghost" aria-label="New job">
      view label() {
        <Icon name={icons.file_plus}/><span class="wide-only">"New job"</span>
      }
      for example in Example.all {
        <menus.MenuItem on.click={start(example)}>{example.title}</menus.MenuItem>
      }
    </menus.Menu>
    <menus.Menu class="ghost" aria-label="Earlier jobs">
      view label() {
        <Icon name={icons.history}/><span class="wide-only">"Earlier jobs"</span>
      }
      for i, job in desk.earlier key i {
        <menus.MenuItem on.click={return_to(job)}>
          if job.address.is_blank() { "No address" } else { {job.address} }
        </menus.MenuItem>
      }
      if desk.earlier.is_empty() {
        <p class="no-jobs">"New job and Open keep the job that they replace here."</p>
      }
    </menus.Menu>
    <uploads.FileButton
      class="ghost"
      aria-label="Open"
      accept=".json"
      multiple={false}
      on.files={for file in value { open_file(file) }}
    >
      <Icon name={icons.folder_open}/><span class="wide-only">"Open"</span>
    </uploads.FileButton>
    <button class="ghost" aria-label="Download" on.click={save_file()}>
      <Icon name={icons.download}/><span class="wide-only">"Download"</span>
    </button>
    <button
      class="ghost icon"
      aria-label="Undo"
      data-tip="Undo"
      disabled={not desk.can_undo}
      on.click={desk.undo_change()}
    >
      <Icon name={icons.undo_2}/>
    </button>
    <button
      class="ghost icon"
      aria-label="Redo"
      data-tip="Redo"
      disabled={not desk.can_redo}
      on.click={desk.redo_change()}
    >
      <Icon name={icons.redo_2}/>
    </button>
  </div>
}
