// Keeps the editor's work in its file. `App.saving` says what has to be done about that:
//
//   App.saving         While the screen is open   When the session ends
//   nothing_to_save    nothing                    nothing
//   pending, failed    save                       save, and leave a copy if that fails
//   saved              nothing                    as above, unless the file still holds the part
import io
import ./app { App }
import ./disk { File }

pub data Session { app: App, file: File }

pub fn Session.save(edit self) {
  // What's saved is the editor's part, and it only counts as saved if that worked.
  claim before File.save(_, saved) { saved == old @app.part() }
  claim @app.saving is :failed(_) or (@app.saving is :saved and File.save returned _)

  @file.save(@app.part()) catch e {
    reason = if e.reason is :changed { "something else has changed the file" } else { "{e}" }
    return @app.set_saving(:failed(reason))
  }

  @app.set_saving(:saved)
}

// Where the work is once a session has ended. `reason` says why the file didn't get it.
pub type Outcome = safe | copied(reason: Text, beside: Path) | not_copied(reason: Text, io.Error)

pub fn Session.end(edit self) -> Outcome {
  claim (result is :safe) == (@app.saving is :saved | :nothing_to_save)
  claim result is :safe or File.save_copy called
  claim before File.save_copy(_, copied) { copied == old @app.part() }

  // An earlier save isn't trusted, since something else may have changed the file after it.
  claim if result is :safe and old @app.saving is not :nothing_to_save {
    File.holds returned true or File.save returned _
  }

  claim before File.holds(_, held) { held == old @app.part() }

  match @app.saving {
    :nothing_to_save => return :safe
    :saved if @file.holds(@app.part()) => return :safe
    :saved | :pending | :failed(_) => @save()
  }

  :failed(reason) = @app.saving else return :safe
  beside = @file.save_copy(@app.part()) catch e { return :not_copied(reason, e) }
  :copied(reason, beside)
}
