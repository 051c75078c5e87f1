// Ends each tunnel's interval on time, whether or not another sample arrives.
import server/http
import server/jobs
import ./state { database }

pub fn add_job(edit router: http.Router<Text>) {
  router.background(() => {
    jobs.when_due(
      database,
      state => state.tunnels.times(it => it.interval_ends),
      (state, tx, name) => state.end_interval(name, tx.now),
    )
  })
}
