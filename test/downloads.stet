// Asks the built server for more large sheets than it can send at once.
import ./built_server { Server }
import ./download_steps { Scene }

fn main() {
  server = Server(memory: "600M")
  Scene().flood(15, "gaps.csv", 129_024 + 1)
  server.stop()
}
