Nordic,Swedish,Icelandic
Germanic,Nordic,English,German,Dutch
