// What's proved of saving a Roller and resuming it. No program runs any of this.
//
// Start with `Roller.restarted`, whose claims are the promise to the user. They're in terms of
// `carries_on_from`, which compares a Counter or an Uploader after a restart with the one before,
// and doesn't mention the save. The other terms are only steps toward that:
//
// 1. `is_saved_as` says that a save has all that's needed of the Roller before.
// 2. `is_resumed_from` says that the Roller after has what's in the save.
//    - Each Uploader `is_restored_from` its part of the save.
//    - The Counter gets there in two stages. It first `is_restored_from` its part, just as that was
//      saved, and with the time down and the smaller site added, it `is_resumed_from` it. Both
//      stages include `has_messages_of`, which is what those additions leave alone.
// 3. `roller_carries_on` proves that those two give `carries_on_from`, by `counter_carries_on` and
//    `uploader_carries_on`.
//
// The Counter's terms are in counters/saving.stet and counters/restart_proofs.stet, and the
// Uploader's are in uploads.stet.

part of roller

// This is here for its claims, which say what a save and a resume do together.
internal fn Roller.restarted(
  self,
  stopped: Moment,
  site: Site,
  now: Moment,
  actions: [Upload],
) -> Roller fails SetupError | ResumeError {
  spec has_every_debtor = every uploader in @uploaders {
    uploader.waiting.size == 0 or any upload in actions { upload.name == uploader.upload.name }
  }

  spec is_site_allowed =
    site == @counter.site or (site.detectors.size > 0 and site.is_part_of(@counter.site))

  spec are_actions_allowed = has_distinct_names(actions) and has_short_timeouts(actions)

  claim succeeds
    == (is_site_allowed and stopped <= now and are_actions_allowed and has_every_debtor)

  // No vehicle is lost or counted twice, and no silence or time down is forgotten.
  claim if succeeds { result.counter.carries_on_from(@counter, site, stopped, now) }

  // Every report that was waiting is still waiting, unchanged, for the same action. Its retry is
  // brought forward only if the action's delay is now shorter.
  claim if succeeds {
    every before in @uploaders {
      before.waiting.size == 0
        or any after in result.uploaders { after.carries_on_from(before, @counter.due_time()) }
    }
  }

  // No other report is waiting, so none that was delivered is sent again.
  claim if succeeds {
    every after in result.uploaders {
      after.waiting.size == 0
        or any before in @uploaders { after.carries_on_from(before, @counter.due_time()) }
    }
  }

  proof sites.parts_are_usable(site, @counter.site)
  text = @save(stopped)
  prove if Save.read(text) is some(save) {
    site.is_part_of(save.counter.site) == site.is_part_of(@counter.site)
  }

  prove if Save.read(text) is some(save) and has_every_debtor {
    every name: Text { not is_left_out(name, save, actions) }
  }

  resumed = Roller.resume(text, site, now, actions)
  proof roller_carries_on(self, Save.read(text), resumed, site, now, actions)
  resumed
}

// Step 1: what `Roller.save` claims of the save that its text reads back as.
spec fn Roller.is_saved_as(self, save: Save) -> Bool {
  @counter.is_saved_as(save.counter)
    and (every name, _ in save.uploaders {
      any uploader in @uploaders { uploader.upload.name == name }
    })
    and every uploader in @uploaders {
      save.uploaders.get(uploader.upload.name) is some(saved) and uploader.is_saved_as(saved)
    }
}

// JSON reads back as a copy, which is as good as the original.
proof fn copies_are_saves(roller: Roller, save: Save, read_back: Save?) {
  require json.is_copy(read_back, save) and save.fits() and roller.is_saved_as(save)

  claim read_back is some(back) and back.at == save.at and back.fits() and roller.is_saved_as(back)

  back = read_back else return
  prove back.at == save.at
  prove back.counter.fits()
  prove back.counter.tallies == save.counter.tallies
  prove roller.counter.is_saved_as(back.counter)
  prove every name: Text { back.uploaders.has(name) == save.uploaders.has(name) }
  prove every name, saved in back.uploaders { saved.retry_at == save.uploaders[name].retry_at }
  prove every name, saved in back.uploaders {
    saved.waiting.map(report => report.number)
      == save.uploaders[name].waiting.map(report => report.number)
  }

  prove every name, saved in back.uploaders { saved.waiting == save.uploaders[name].waiting }
  prove back.fits()
}

// Step 2: what `Roller.resume` claims of its result.
spec fn Roller.is_resumed_from(
  self,
  save: Save,
  site: Site,
  now: Moment,
  actions: [Upload],
) -> Bool {
  @counter.is_resumed_from(save.counter, site, save.at, now)
    and @has_uploaders_from(save.uploaders, actions)
}

// Whether each action is as it was given, with whatever was saved under its name.
spec fn Roller.has_uploaders_from(
  self,
  backlogs: Map<Text, SavedUploader>,
  actions: [Upload],
) -> Bool {
  @uploaders.size == actions.size and every at, uploader in @uploaders {
    identical(uploader.upload, actions[at])
      and uploader.first == @counter.oldest
      and if backlogs.get(actions[at].name) is some(saved) {
        uploader.is_restored_from(saved, @counter.due_time())
      } else {
        uploader.waiting.size == 0
      }
  }
}

// Whether the saved action with this name has waiting reports, and isn't one of these.
spec fn is_left_out(name: Text, save: Save, actions: [Upload]) -> Bool {
  save.uploaders.get(name) is some(saved)
    and saved.waiting.size > 0
    and every upload in actions { upload.name != name }
}

// Step 3, for the Counter and every Uploader.
proof fn roller_carries_on(
  before: Roller,
  read_back: Save?,
  after: Roller,
  site: Site,
  now: Moment,
  actions: [Upload],
) {
  require read_back is some(save)
    and before.is_saved_as(save)
    and site.is_part_of(save.counter.site)
    and after.is_resumed_from(save, site, now, actions)
  require read_back is some(save) and every name: Text { not is_left_out(name, save, actions) }

  claim read_back is some(save)
    and after.counter.carries_on_from(before.counter, site, save.at, now)
  claim every earlier in before.uploaders {
    earlier.waiting.size == 0
      or any later in after.uploaders { later.carries_on_from(earlier, before.counter.due_time()) }
  }

  claim every later in after.uploaders {
    later.waiting.size == 0 or any earlier in before.uploaders {
      later.carries_on_from(earlier, before.counter.due_time())
    }
  }

  save = read_back else return
  counters.counter_carries_on(before.counter, save.counter, after.counter, site, save.at, now)
  prove every later in after.uploaders {
    if save.uploaders.get(later.upload.name) is some(saved) {
      later.is_restored_from(saved, before.counter.due_time())
    }
  }

  prove every earlier in before.uploaders {
    every later in after.uploaders {
      if later.upload.name == earlier.upload.name {
        later.carries_on_from(earlier, before.counter.due_time())
      }
    }
  } by {
    uploads.uploader_carries_on(
      earlier,
      save.uploaders[earlier.upload.name],
      later,
      before.counter.due_time(),
    )
  }
}
