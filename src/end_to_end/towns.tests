// Options for the towns that these tests share.

pub const one_bank: Text = "--river W-E --road S:Oxley --era 1100:300"

pub const crossroads: Text = "--river N-S --road E:Ashby --road W:Kingsferry"

pub const aldermouth: Text = "--name Aldermouth --river NW-E --river-name 'River Alder'"
  + " --road N:Highcombe --road 'SE:the Coast' --road SSW:Kingsferry --road WSW:Ashby"
  + " --era 1120:1200 --era 1230:3600 --era 1350:2400 --era 1480:8500"

pub const fenwick: Text =
  "--name Fenwick --river N-SW --road E:Ely --road NW:Wolds --road S:Cambray"
    + " --era 1150:900 --era 1280:4200"

pub const highgard: Text = "--name Highgard --river W-SE --road N:Alby --road E:Coast --road S:Mere"
  + " --road SW:Tor --era 1000:3000 --era 1100:9000 --era 1200:22000 --era 1300:40000"
  + " --era 1350:21000"

// Returns the options for eras named a, b, c and so on.
pub fn lettered_eras(populations: [Int]) -> Text {
  List.filled_by(populations.size, at => "--era {Char(u8(97 + at))}:{populations[at]}").join(" ")
}

pub fn shops(count: Size) -> Text {
  List.filled_by(count, at => "--place 'market:Shop {at + 1}'").join(" ")
}
