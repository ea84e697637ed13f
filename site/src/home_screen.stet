// The first screen, which depends on who is looking.
import ../../src/profiles
import ./layout { Shell }
import ./profile_forms { ProfileSetup }

view HomeScreen() at "/" in Shell {
  live profile = await Server.profiles.mine()

  if @profile is some(profile) { <h1>{profile.details.company}</h1> } else { <ProfileSetup/> }
}
