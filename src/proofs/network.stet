part of network

spec fn may_happen(setting: Setting, event: Event) -> Bool {
  event.server < setting.fleet
    and if event.input is :message(from, message) { setting.may_send(from, event.server, message) }
}
