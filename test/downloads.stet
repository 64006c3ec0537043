// Asks the built server for more large sheets than it can send at once.
import ./download_steps { Scene }
import ./steps

fn main() {
  server = download_steps.start()
  Scene().flood(15, "gaps.csv", 129_024 + 1)
  steps.stop(server)
}
