// Made-up tickets, each of which shows something different.
import ./answers { Answers, Project, Setting }

pub table Example | title: Str       | max_ratio: Str | on_site: Str {
  wet_sand        | "Wet sand"       | "0.45"         | "5"
  cryptic         | "Cryptic labels" | "0.50"         | ""
  too_wet         | "Too wet"        | "0.48"         | "60"
}

pub fn Example.answers(self) -> Answers {
  var given = Answers {}
  given.project.settings[:max_ratio] = @max_ratio
  if self == :too_wet { given.project.labels["slag"] = :supplement }
  given.load.on_site = @on_site
  given.load.ticket = match self {
    :wet_sand => wet_sand
    :cryptic => cryptic
    :too_wet => too_wet
  }

  given
}

// Makes the ratio and the tolerances that she typed into examples her project's, unless it has
// them.
pub fn fill_blank_limits(edit own: Answers) {
  claim every setting: Setting {
    had = old own.project.settings.get(setting)
    typed = old own.typed_in_example.get(setting)
    is_adopted =
      setting != :admixture_water and (had else "").is_blank() and not (typed else "").is_blank()
    own.project.settings.get(setting) == if is_adopted { typed } else { had }
  }

  claim identical(own.project, Project { ..old own.project, settings: own.project.settings })
  claim identical(own.load, old own.load) and own.typed_in_example.is_empty()

  for setting, typed in own.typed_in_example {
    has_own = not (own.project.settings.get(setting) else "").is_blank()
    if setting == :admixture_water or has_own or typed.is_blank() { continue }
    own.project.settings[setting] = typed
  }

  own.typed_in_example.clear()
}

const wet_sand = """
  RIVER BEND READY MIX    Ticket 20931   Truck 412   10.00 yd
  Material        Target      Actual   Total Moist   Absorp
  CEMENT I/II   4,880 lb    4,905 lb
  FLY ASH F     1,220 lb    1,215 lb
  SAND         13,610 lb   13,680 lb         5.8%     1.2%
  #57 STONE    18,230 lb   18,140 lb         1.6%     0.9%
  WATER          208 gal     206 gal
  AIR              45 oz       45 oz
  WATER REDUCER   305 oz      300 oz
  Slump: 4.0 in   Water in Truck: 3.0 gal
  """

const cryptic = """
  PLANT 03   TICKET 77812   MIX 4000AE   LOAD 9.0 CY
  Material   Design    Required   Batched    % Var   % Moist
  CEM1        470 lb    4230 lb    4245 lb    0.35
  FA           94 lb     846 lb     850 lb    0.47
  SAND       1320 lb   12355 lb   12400 lb    0.36    4.00 M
  CA-67      1780 lb   16100 lb   16040 lb   -0.37
  WATER       31 gl      212 gl     211 gl   -0.47
  MB AE 90     4 oz       36 oz      36 oz    0.00
  Load Total: 35297 lb   Design W/C 0.458
  """

const too_wet = """
  NORTHSHORE CONCRETE   Ticket 5518   Volume 7.5 m3
  Material         Target     Actual   Total Moist   Absorp
  GU Cement       1920 kg    1925 kg
  Slag             640 kg     622 kg
  Sand            6410 kg    6450 kg          6.9      1.1
  20 mm Stone     7790 kg    7760 kg          0.4      0.8
  Water             860 L      868 L
  Plasticizer    12800 mL   12750 mL
  """
