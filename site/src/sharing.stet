// Opening a deal's link.
import router
import widgets/toasts
import ./link
import ./session
import ./voyage

live asked = link.read(router.query("tides"), router.query("deal"))

task follow_link {
  restart on @asked

  match @asked {
    :plain => return
    :broken => toasts.show("That link doesn't name a deal.", kind: :warning, duration: 0s)
    :to(tides, number) => {
      deal = voyage.deal(tides, number)
      session.open_link(deal)

      // The link stays, to be bookmarked, for as long as a reload would leave the game alone.
      await until not session.open_link.running and link.effect(session.current, deal) != :carry_on
    }
  }

  router.replace("/")
}
