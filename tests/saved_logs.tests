// Logs as released versions wrote them. Every later version has to read them, so never regenerate
// these bytes. A change to what's stored needs a new magic in format/preambles.stet, and the format
// that it replaces goes in format/formats.stet.

import codec
import ../format/formats { LegacyVersion }
import ./helpers { Snapshot }

fn from_hex(hex: Str) -> List<u8> { codec.from_hex(hex) else panic("it's hex") }

fn snapshot_of(segments: [(Size, Text)], seal: Str?) -> Snapshot {
  Snapshot {
    segments: Map.of(segments, ((id, hex)) => (id, from_hex(hex))),
    seal: seal.map(hex => from_hex(hex)),
  }
}

// A log in the first format, from before there were end marks, with every kind of frame and entry.
pub fn earliest() -> Snapshot { snapshot_of(earliest_segments, seal: none) }

const earliest_segments: List<(Size, Text)> = [
  (
    1,
    "54454e4c4f47310a38e049ecd7a6643ac10200000000000000d27761f100007ca24375b21700000000000000"
      + "501db33e00010004036f6c640002000b057361766564046b6570748b53819cd3200000000000000000438523"
      + "00340480c1edac0b003c0bb1ea8de90d0158088089af820102600897f7b8aa0f",
  ),
  (
    2,
    "54454e4c4f47310aeda03c12e31a6b92c11700000000000000eca925110f01016810dceaca9d0d0f01000001"
      + "010402000001010b5ee3fabdb21400000000000000d0a93ba0010206000001040c0b61206e65776572206f6e"
      + "653c3ee339d31c00000000000000cce0eb8e06490000044d0ceea8efb302026a04d7ebddb20d016e0887e8ce"
      + "ee06",
  ),
  (
    3,
    "54454e4c4f47310af68d226cb9ce5d7bc12200000000000000cc127d481b02016810dceaca9d0d0f027610a3"
      + "b18dcd091b010000020104020c020600010105c8e66973b20800000000000000fbf1ea6b02010004036f6c64",
  ),
]

// The same records in either legacy format.
pub fn legacy(version: LegacyVersion, is_closed: Bool) -> Snapshot {
  match version {
    :first => {
      var saved = snapshot_of(first_segments, seal: none)
      if is_closed { saved.segments[4].extend(from_hex(first_closing)) }
      saved
    }
    :second =>
      snapshot_of(second_segments, if is_closed { second_closed_seal } else { second_seal })
  }
}

// The last version to write the first format wrote these. Tenants 2 and 9 have checkpointed,
// segment 2 has been deleted, and the last batch is a copy of tenant 1's first record.
const first_segments: List<(Size, Text)> = [
  (
    1,
    "54454e4c4f47310a057dc945e8cbb18cc10200000000000000d27761f1000043cf96c3b21700000000000000"
      + "501db33e00010004036f6c640002000b057361766564046b657074b43e542ad3200000000000000000438523"
      + "00340480c1edac0b003c0bb1ea8de90d0158088089af820102600897f7b8aa0f454e440a",
  ),
  (
    3,
    "54454e4c4f47310a5555b8a49316af24c12700000000000000342c4b706002016810dceaca9d0d0f02b30109"
      + "dda895d3076001000001010402000001010b0900000102514b2afd06b237000000000000002c2362b6000300"
      + "3332696e206120796f756e67207365676d656e742e2e2e2e2e2e2e2e2e2e2e2e2e2e2e2e2e2e2e2e2e2e2e2e"
      + "2e2e2e2e2e2e2e2e66a92abad311000000000000005c3c2129005933a99994c806039d0108b0e1b5f90f454e"
      + "440a",
  ),
  (
    4,
    "54454e4c4f47310a9ce6c973d1d01d2ec139000000000000006238ccb9930103016810dceaca9d0d0f02b301"
      + "09dda895d3076003a5010982a6b6e008930101000001010402000001010b09000001025103000001033300e4"
      + "6383b2180000000000000063111d3a01095100010206000001040c0b61206e65776572206f6e6546cc8f26b2"
      + "0800000000000000fbf1ea6b02010004036f6c64",
  ),
]

// What its `close` added to segment 4.
const first_closing = "2baf00e8b2000000000000000000000000"

// The last version to write the second format wrote these. They hold the same, and tenant 4 has
// come and been removed.
const second_segments: List<(Size, Text)> = [
  (
    1,
    "54454e4c4f47320a243b3390a89b81a0c10200000000000000d27761f10000b71e96ccb21f00000000000000"
      + "828d49e900010004036f6c6480609bb50002000b057361766564046b657074317523dd93848686d320000000"
      + "000000003feeccf200340480c1edac0b00400bb1ea8de90d0160088089af8201026808f4fad1a90c454e440a",
  ),
  (
    3,
    "54454e4c4f47320a56e63d3f44fe0b15c127000000000000005061c2176002017010f595e0d10a0f02b70109"
      + "b0ace3db056001000001010402000001010b0900000102510d618011b23b00000000000000929cc3a4000300"
      + "3332696e206120796f756e67207365676d656e742e2e2e2e2e2e2e2e2e2e2e2e2e2e2e2e2e2e2e2e2e2e2e2e"
      + "2e2e2e2e2e2e2e2ea90c056961ccff64d31100000000000000c6d671c3005933a99994c80603a10108b0e1b5"
      + "f90f454e440a",
  ),
  (
    4,
    "54454e4c4f47320acbb112dab94a284dc13900000000000000225621e8930103017010f595e0d10a0f02b701"
      + "09b0ace3db056003a9010998f3f5b206930101000001010402000001010b090000010251030000010333cc9d"
      + "c178b20d000000000000008ae98e530004000504676f6e65b02a448a80ff89dab208000000000000005cac49"
      + "af0304050000000000840d5121b21000000000000000bb95925e010951000000000001020600000000009b0e"
      + "9677b20c00000000000000c26e860802010004036f6c6480609bb5118791d5b2140000000000000076def68f"
      + "0001040c0b61206e65776572206f6e656ed47b26",
  ),
]

// Its seal before and after `close`.
const second_seal = "0400000000000000cb00000000000000e4e80a33"
const second_closed_seal = "0400000000000000f0000000000000007a070323"

// A log in the second format, whose salt is 2316818018. Tenant 1 has flushed "acked", and the
// megabyte of 0xd3 that tenant 2 wrote next is torn.
pub fn unlucky() -> Snapshot {
  var saved = snapshot_of([(1, unlucky_segment)], unlucky_seal)
  saved.segments[1].grow_to(600_000, 0xd3)
  saved
}

const unlucky_segment =
  "54454e4c4f47320a62d6178a09985fdac10200000000000000d27761f10000fc1c20e4b20e00000000000000"
    + "10d72f9f000100060561636b65644f0f108f3ea6f795b24d420f000000000091707c33000200c3843dc0843d"

const unlucky_seal = "00000000000000000000000000000000ea9a7042"

// A closed log in the present format, whose first segment's index has many buckets. Tenants 0 to 59
// each have their id there, as two digits, and tenant 60 has "x" in the second.
pub fn sixty_tenants() -> Snapshot { snapshot_of(sixty_tenants_segments, sixty_tenants_seal) }

const sixty_tenants_segments: List<(Size, Text)> = [
  (
    1,
    "54454e4c4f47330a39f07fe05cbfc3f38caa82a3b8501edaa6604a5c09a5f5cd45340303c102000000000000"
      + "00d27761f1000002c2488b2998f252b294020000000000009012f08400000003023030329819660001000302"
      + "3031311b729400020003023032c5e8228700030003023033c66b4975000400030230342d0f83a10005000302"
      + "30352e8ce85300060003023036da7fb84000070003023037d9fcd3b200080003023038fdc0c0ec0009000302"
      + "3039fe43ab1e000a00030231304500bb75000b00030231314683d087000c0003023132b2708094000d000302"
      + "3133b1f3eb66000e00030231345a9721b2000f000302313559144a4000100003023136ade71a530011000302"
      + "3137ae6471a1001200030231388a5862ff0013000302313989db090d00140003023230dca85c410015000302"
      + "3231df2b37b3001600030232322bd867a000170003023233285b0c5200180003023234c33fc6860019000302"
      + "3235c0bcad74001a0003023236344ffd67001b000302323737cc9695001c000302323813f085cb001d000302"
      + "32391073ee39001e0003023330ab30fe52001f0003023331a8b395a0002000030233325c40c5b30021000302"
      + "33335fc3ae4100220003023334b4a7649500230003023335b7240f670024000302333643d75f740025000302"
      + "33374054348600260003023338646827d80027000302333967eb4c2a00280003023430eef993280029000302"
      + "3431ed7af8da002a00030234321989a8c9002b00030234331a0ac33b002c0003023434f16e09ef002d000302"
      + "3435f2ed621d002e0003023436061e320e002f0003023437059d59fc0030000302343821a14aa20031000302"
      + "343922222150003200030235309961313b003300030235319ae25ac9003400030235326e110ada0035000302"
      + "35336d9261280036000302353486f6abfc003700030235358575c00e003800030235367186901d0039000302"
      + "35377205fbef003a00030235385639e8b1003b000302353955ba83433f60d3622f9adefbd356060000000000"
      + "00398e0d41004c03c5d49afd05005703c6d2b4ee0a006203b2b5f7f40b006d03b1b3d9e704007803dafaf0c1"
      + "0900830103d9fcded206008e0103ad9b9dc80700990103ae9db3db0800a401038ae5ffab0d00af010389e3d1"
      + "b80200ba0103b2e490e00400c50103b1e2bef30b00d00103c585fde90a00db0103c683d3fa0500e60103adca"
      + "fadc0800f10103aeccd4cf0700fc0103daab97d50600870203d9adb9c60900920203fdd5f5b60c009d0203fe"
      + "d3dba50300a80203abb58ec70700b30203a8b3a0d40800be0203dcd4e3ce0900c90203dfd2cddd0600d40203"
      + "b49be4fb0b00df0203b79dcae80400ea0203c3fa89f20500f50203c0fca7e10a00800303e484eb910f008b03"
      + "03e782c50200960303dc8584da0600a10303df83aac90900ac0303abe4e9d30800b70303a8e2c7c00700c203"
      + "03c3abeee60a00cd0303c0adc0f50500d80303b4ca83ef0400e30303b7ccadfc0b00ee030393b4e18c0e00f9"
      + "030390b2cf9f01008404039997b38901008f04039a919d9a0e009a0403eef6de800f00a50403edf0f01300b0"
      + "040386b9d9b50d00bb040385bff7a60200c60403f1d8b4bc0300d10403f2de9aaf0c00dc0403d6a6d6df0900"
      + "e70403d5a0f8cc0600f20403eea7b91400fd0403eda197870f0088050399c6d49d0e009305039ac0fa8e0100"
      + "9e0503f189d3a80c00a90503f28ffdbb0300b4050386e8bea10200bf050385ee90b20d00ca0503a196dcc208"
      + "00d50503a290f2d10700f10508a0b095f70f11850709e9bbf8eb0f29dc08098f8de8f70b0de10609ab8bc185"
      + "0324af0809e3b5b4ff0402810608b1f9fda90503890608978ad3b80d2cf60809abecdbb40d05990609e3bab0"
      + "b308208b0809baadf5a80727ca08099095f5c60737d80909d7de9dfa0a128e0709dac796910616b2070989f0"
      + "c2a2042dff0809e483aaf00934bd090980d9a4fa013bfc0909f0e8c8850521940809c1d1dccf0b26c10809dc"
      + "e4c6b80d39ea0909feb1fba80308b406098de6cffb0a1df10708adcab7c20b309a0909b8c9d6e80a01f90508"
      + "f1bdd7ab041f820809e8beba9d0223a60809dfbccff80d07ab0609fdd8ccf80710fc0609e1f0c6f40914a007"
      + "09a09fa4f00d1ad60709c9a3829d072ae50809b38493f00218c40709a38e89b60a36cf090982e4af6c06a206"
      + "09b1a9ff860d1ce807098fa3bdf00715a90709dbe38d9701229d0809fdd7c8b40b19cd0709ece1f8f20e28d3"
      + "0809c0e299b30f09bd0609c289bebf0e32ac0908b0c8ffc30638e10909b1de8aec073af30909e69097ea0b0a"
      + "c60609e5c896910113970709f8ac915d0eea0609ff92babf061ef90709bd84888b0825b8080981829cf00831"
      + "a30909dafefee70635c60909fba58d9d0d0bcf0609d8edcbc60e04910608c19bfa94070ff30609b3e389c10c"
      + "2e880909a9debfde0533b40909dfd4d1850f0cd80609e4e4b0c10717bb0709eedcf3e40f2bee0808c680a1b8"
      + "091bdf0709dfdbddf2092f910909e5af8ca00f05050000000000001b00000000000000450642257c951bc920"
      + "05000000000000120000000000000009d9c5a293cf40e932050000000000001b00000000000000bd6fcc5aae"
      + "f56d694d050000000000002400000000000000ad2ad0fa2b5e495971050000000000002d000000000000008c"
      + "41030e05cf86cf9e050000000000001b0000000000000001a2db6a1c0cadfab9050000000000001b00000000"
      + "000000e69b85a211c0f9ccd4050000000000001b00000000000000ad16722157f3ea98ef0500000000000012"
      + "000000000000003178b062de790bc701060000000000001b000000000000006663b4dcbef385d41c06000000"
      + "0000001100000000000000a00afe5b21b7b8822d060000000000001200000000000000d6a3a831ab089d6d3f"
      + "06000000000000000000000000000000000000231e658d3f060000000000001200000000000000b81013a6e3"
      + "17609351060000000000001200000000000000ab7c65489192f91463060000000000002400000000000000ad"
      + "06159539cd664e870600000000000011000000000000001042f3ad2c79c94698060000000000002d00000000"
      + "00000024ceab64ad0b17e9c506000000000000090000000000000058516244e80d8ed9ce0600000000000000"
      + "00000000000000000000002da09207ce060000000000002400000000000000f01b4b506f875d92f206000000"
      + "0000001b0000000000000042e6177bbaa664ea0d07000000000000120000000000000073071d0a231821b845"
      + "4e440a",
  ),
  (
    2,
    "54454e4c4f47330a3b75ed5b5cbfc3f38caa82a3b8501edaa6604a5c01425c5dab94aeddc17c010000000000"
      + "00149b0265b4010101850a9a04c4ced1ac02b401017732bf3900000001010301000001010302000001010303"
      + "00000101030400000101030500000101030600000101030700000101030800000101030900000101030a0000"
      + "0101030b00000101030c00000101030d00000101030e00000101030f00000101031000000101031100000101"
      + "0312000001010313000001010314000001010315000001010316000001010317000001010318000001010319"
      + "00000101031a00000101031b00000101031c00000101031d00000101031e00000101031f0000010103200000"
      + "0101032100000101032200000101032300000101032400000101032500000101032600000101032700000101"
      + "032800000101032900000101032a00000101032b00000101032c00000101032d00000101032e00000101032f"
      + "0000010103300000010103310000010103320000010103330000010103340000010103350000010103360000"
      + "0101033700000101033800000101033900000101033a00000101033b0000010103aa2f62ae19210b69b20a00"
      + "0000000000003077f17c003c00020178791c881b",
  ),
]

const sixty_tenants_seal =
  "0200000000000000cc010000000000005cbfc3f38caa82a3b8501edaa6604a5c838270b3b55407ef3e4f5cea"
