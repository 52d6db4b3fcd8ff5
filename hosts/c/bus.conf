<!-- A private bus for trying the service, on the socket ./bus. Only its own user can connect. -->
<busconfig>
  <listen>unix:path=bus</listen>
  <auth>EXTERNAL</auth>
  <policy context="default">
    <allow own="org.example.Power"/>
    <allow send_destination="*"/>
    <allow receive_sender="*"/>
  </policy>
</busconfig>
