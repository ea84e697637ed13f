// The first screen, which depends on who is looking.
import ../../src/profiles
import ./board { Board }
import ./layout { Shell }
import ./my_parts { MyParts }
import ./profile_forms { ProfileSetup }

view HomeScreen() at "/" in Shell {
  live profile = await Server.profiles.mine()

  match @profile {
    none => <ProfileSetup/>
    some(own) if own.side is :designer => <MyParts/>
    some(own) => <Board processes={own.details.processes}/>
  }
}
