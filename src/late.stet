// The accepted referrals whose outcome is late.
